import ./marriages { Ending, MarriageEntry }
import ./register { Entries, Register }
import ./samples { marriage, person_entries }

// Describes each tie between a and b, after checking that it's the same from both sides.
fn related(tree: Str, wed: [MarriageEntry] = []) -> List<Text> {
  register = Register(Entries { people: person_entries(tree, "Silva"), marriages: copy wed })
  people = register.people
  found = register.kinship(people.find("a"), people.find("b"))
  expect found == register.kinship(people.find("b"), people.find("a"))
  found.ties.map(tie => {
    ancestors = tie.meetings.map(meeting => people.id(meeting.ancestor)).sorted().join("+")
    "{tie.kind.name} {tie.distance.nearer},{tie.distance.farther} {ancestors}"
  })
}

test "a shared surname, or parents who are both unknown, make no tie" {
  expect related("a b").is_empty()
  expect related("a:f,m b:g,n").is_empty()
}

test "the direct line" {
  expect related("a:b") == ["blood 0,1 b"]
  expect related("b:,m m:a a:f,g") == ["blood 0,2 a"]
}

test "full and half siblings" {
  expect related("a:f,m b:f,m") == ["blood 1,1 f+m"]
  expect related("a:f,m b:g,m") == ["blood 1,1 m"]
}

test "double first cousins have one tie, through all four grandparents" {
  expect related("a:f,m b:g,n f:p,q g:p,q m:r,s n:r,s") == ["blood 2,2 p+q+r+s"]
}

test "a closer tie doesn't hide another through the same ancestor" {
  expect related("a:f b:g,n f:p g:p n:h h:p") == ["blood 2,2 p", "blood 2,3 p"]
}

test "adoption makes a tie of its own kind" {
  expect related("a:,,f b:f,m") == ["adoption 1,1 f"]
  expect related("a:,m,p m:p b:p") == ["adoption 1,1 p", "blood 1,2 p"]
}

test "an earlier spouse's relatives are in-laws, however the marriage ended" {
  ending = each(Ending.all)
  expect related("a b:,s", [marriage("a", "s", ending)]) == ["in_law 0,1 s"]
  expect related("a b:,,s", [marriage("s", "a", ending)]) == ["in_law 0,1 s"]
  expect related("b a:f,m s:f,m", [marriage("s", "b", ending)]) == ["in_law 1,1 f+m"]
}

test "other people's marriages, and the couple's own, make no tie" {
  expect related("a:f b:,m", [marriage("f", "m")]).is_empty()
  expect related("a b", [marriage("a", "b")]).is_empty()
  expect related("a b s", [marriage("a", "s"), marriage("b", "s")]).is_empty()
}

test "an earlier spouse's unknown ancestry is kept too, once" {
  wed = [marriage("a", "s"), marriage("s", "b")]
  register = Register(Entries { people: person_entries("a b s:f"), marriages: copy wed })
  people = register.people
  found = register.kinship(people.find("a"), people.find("b"))
  expect found.ancestries().map(ancestry => people.id(ancestry.person)).sorted() == ["a", "b", "s"]
}
