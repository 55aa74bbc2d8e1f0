# Directions for the post at the north junction.
def _minutes(distance, pace):
    return round(distance * pace)  # pace is minutes per km


def directions(stops, pace=14):
    lines = []
    for name, distance, is_open in stops:
        if is_open:
            lines.append(f"{name}: {_minutes(distance, pace=pace)} min")
        else:
            lines.append(name + ": closed for the season")
    return lines or ["All trails" + ": closed for the season"]


print(*directions([("Falls", 2.5, True), ("Ridge", 6, False)]), sep="\n")
