// Finds, before anything is written, what would take the place of something that the user needs.
import cli
import io
import ./places { Identity, Place }

// What's to be written below --out or --tables, by the paths there.
pub data Tree { option: Text, top: cli.File, files: List<Text> }

pub fn Tree.path(self, name: Str) -> Path {
  @top.path().inside(name) else panic("each name is made of the names of real files")
}

pub spec fn Tree.has(self, path: Path) -> Bool {
  any name in @files { identical(path, @path(name)) }
}

pub type Clash = same_name(Text) | is_an_input(name: Text, option: Text)

// Inputs are compared by identity, since a hard link leads to the same file too.
pub fn refuse_clashes(out: Tree, tables: Tree, inputs: Set<Identity>) {
  trees = [out, tables]
  tops = trees.map(tree => Place.of(tree.top.text()))
  var seen = Set<Place>(), stray: Path? = none
  for at, tree in trees {
    for name in tree.files {
      place = tops[at].follow(name)
      if seen.has(place) or tops.any(top => top.is_within(place)) { fail Clash.same_name(name) }
      seen.add(place)
      if place.identity() is some(identity) and inputs.has(identity) {
        fail Clash.is_an_input(name, tree.option)
      }

      if not place.is_within(tops[at]) { stray = stray else tree.path(name) }
    }
  }

  // No write may follow a link out of its top folder, but a clash is the better thing to report.
  if stray is some(path) { fail io.error(path, :denied) }
}
