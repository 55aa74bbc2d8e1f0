def directions(line, pace=14):
    """Says how long a trail takes to walk."""
    name, distance = line.split()
    minutes = round(float(distance) * pace)  # The pace is in minutes for each kilometre.
    if minutes > 60:
        return name + " is a walk of about " + f"{minutes / 60:.1f} hours"
    return name + " is a walk of about " + f"{minutes} minutes"
