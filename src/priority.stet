// Which cells connect, and who wins where two like cells touch only at a corner.
import ./grid { Cell }
import ./picture { Label, Picture }

// The highest label comes first. The list needn't have every label of a picture, or only those.
pub type Priority { listed: List<Label>, places: Map<Label, Size> }
  claim every label: Label { @places.get(label) == @listed.find(label) }

pub type Error = repeated(Label) | bad_label(Char)

pub fn Error.message(self) -> Text {
  match self {
    :repeated(label) => "'{label}' is listed twice"
    :bad_label(character) => picture.not_a_label(character)
  }
}

pub fn parse(text: Str) -> Priority {
  claim if succeeds { result.listed == text.char_list() }

  listed = text.char_list()
  var places = Map<Label, Size>()
  for place, character in listed {
    if not picture.is_label(character) { fail Error.bad_label(character) }
    if places.has(character) { fail Error.repeated(character) }
    places[character] = place
  }

  Priority { listed, places }
}

// This is asked at every corner, so it mustn't search the list.
pub fn Priority.outranks(self, label: Label, other: Label) -> Bool {
  match (@places.get(label), @places.get(other)) {
    (some(place), some(other_place)) => place < other_place
    (some(_), none) => true
    (none, some(_)) => false
    (none, none) => label < other
  }
}

// Of two labels, exactly one wins.
pub proof fn no_ties(priority: Priority, a: Label, b: Label) {
  claim if a != b { priority.outranks(a, b) != priority.outranks(b, a) }
}

// A listed label beats every label that isn't listed before it.
pub proof fn first_listed_wins(priority: Priority, place: Size, other: Label) {
  require place < priority.listed.size, not priority.listed[..place + 1].has(other)

  claim priority.outranks(priority.listed[place], other)
}

// Of two labels that aren't listed, the one with the lower code point wins.
pub proof fn lower_unlisted_wins(priority: Priority, a: Label, b: Label) {
  require not priority.listed.has(a), not priority.listed.has(b)

  claim priority.outranks(a, b) == (Int(a) < Int(b))
}

// Returns whether two cells are directly part of the same shape: they have the same label, and
// either share an edge, or share a corner where they outrank both other cells.
pub fn Priority.connects(self, labels: Picture, a: Cell, b: Cell) -> Bool {
  label = labels.get(a) else return false
  if labels.get(b) != label { return false }

  match ((a.x - b.x).abs(), (a.y - b.y).abs()) {
    (0, 1) | (1, 0) => true
    (1, 1) => @outranks(label, labels.rows[a.y][b.x]) and @outranks(label, labels.rows[b.y][a.x])
    else => false
  }
}

pub proof fn connecting_is_mutual(priority: Priority, labels: Picture, a: Cell, b: Cell) {
  claim priority.connects(labels, a, b) == priority.connects(labels, b, a)
}

// Like cells that share an edge always connect, and cells that are unlike or apart never do.
pub proof fn edge_rule(priority: Priority, labels: Picture, a: Cell, b: Cell) {
  require labels.has(a), labels.has(b)

  spec is_alike = labels.rows[a.y][a.x] == labels.rows[b.y][b.x]
  spec across = (a.x - b.x).abs()
  spec down = (a.y - b.y).abs()
  claim if is_alike and across + down == 1 { priority.connects(labels, a, b) }
  claim if not is_alike or across > 1 or down > 1 { not priority.connects(labels, a, b) }
}

// This is about the corner between the cells  a b
//                                             c d
pub proof fn corner_rule(priority: Priority, labels: Picture, a: Cell, b: Cell, c: Cell, d: Cell) {
  require labels.has(a), labels.has(d)
  require b.x == d.x == a.x + 1, c.x == a.x, c.y == d.y == a.y + 1, b.y == a.y

  spec (at_a, at_b) = (labels.rows[a.y][a.x], labels.rows[b.y][b.x])
  spec (at_c, at_d) = (labels.rows[c.y][c.x], labels.rows[d.y][d.x])
  claim priority.connects(labels, a, d)
    == (at_a == at_d and priority.outranks(at_a, at_b) and priority.outranks(at_a, at_c))
  claim priority.connects(labels, b, c)
    == (at_b == at_c and priority.outranks(at_b, at_a) and priority.outranks(at_b, at_d))

  // Nobody wins a corner where like cells share an edge.
  claim if priority.connects(labels, a, d) or priority.connects(labels, b, c) {
    at_a != at_b and at_a != at_c and at_d != at_b and at_d != at_c
  }

  // Two shapes never cross, and a checkerboard is never left undecided.
  claim not (priority.connects(labels, a, d) and priority.connects(labels, b, c))
  claim if at_a == at_d and at_b == at_c and at_a != at_b {
    priority.connects(labels, a, d) or priority.connects(labels, b, c)
  }
}

// A thin line of the label that's listed first never falls apart, whatever is on its two sides.
pub proof fn first_listed_holds_together(priority: Priority, labels: Picture, a: Cell, b: Cell) {
  require priority.listed.size > 0, (a.x - b.x).abs() == 1, (a.y - b.y).abs() == 1

  spec first = priority.listed[0]
  claim if labels.get(a) == first and labels.get(b) == first {
    priority.connects(labels, a, b)
      or labels.get(Cell { x: a.x, y: b.y }) == first
      or labels.get(Cell { x: b.x, y: a.y }) == first
  }
}
