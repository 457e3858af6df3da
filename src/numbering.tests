import ./wording { Wording }

fn opened(claims: [(Int, Str)]) -> List<Text> {
  numbered = claims.map(((number, text)) => {
    Numbered { position: number - 1, item: Claim { wording: Wording.parse(text) } }
  })

  renumber(numbered).tree.claims.map(item => item.wording.text())
}

test "gaps are closed, branches are gathered and a parent comes before its children" {
  claims = [
    (2, "Knob of claim 9."),
    (3, "A pot."),
    (4, "A cup."),
    (9, "Lid of claim 3."),
    (7, "Tap of claim 3 or 2."),
  ]
  expect opened(claims)
    == ["A pot.", "Lid of claim 1.", "Knob of claim 2.", "Tap of claim 1 or 3.", "A cup."]
}

test "claims that don't make a tree are refused" {
  expect opened([(1, "A pot."), (1, "A cup.")]) fails :repeated(0)
  expect opened([(1, "A pot."), (2, "Lid of claim 1 or 5.")]) fails :missing(1, 4)
  expect opened([(1, "Lid of claim 1.")]) fails :cites_itself(0)
  expect opened([
    (1, "A pot."),
    (4, "Knob of claim 2."),
    (2, "Lid of claim 3."),
    (3, "Tap of claim 2."),
  ]) fails :circular(1, 2)
}

test "a sibling that has to wait lets the later ones that are ready go first" {
  claims = [
    (1, "A pot."),
    (2, "Cord of claim 1 or 4."),
    (3, "Lid of claim 1."),
    (4, "Tap of claim 1."),
    (5, "Ear of claim 1."),
  ]
  expect opened(claims)
    == ["A pot.", "Lid of claim 1.", "Tap of claim 1.", "Cord of claim 1 or 3.", "Ear of claim 1."]
}

test "a claim can't follow one of its own dependents" {
  expect opened([
    (10, "A pot."),
    (20, "Lid of claim 10 or 30."),
    (30, "Knob of claim 20."),
  ]) fails :cannot_follow(19, 29)
}

test "a claim that only waits for siblings that cite each other isn't blamed" {
  expect opened([
    (1, "A pot."),
    (2, "Cord of claim 1 or 3."),
    (3, "Lid of claim 1 or 4."),
    (4, "Tap of claim 1 or 3."),
  ]) fails :cannot_follow(2, 3)
}

test "any parents are refused as a circle, or are all kept" (parents: List<u8?>) {
  parent_of = parents.map(parent => parent.map(n => n % parents.size))
  texts = List.filled_by(parents.size, at => {
    if parent_of[at] is some(parent) { "#{at} of claim {parent + 1}" } else { "#{at}" }
  })

  shown = opened(List.filled_by(texts.size, at => (at + 1, texts[at][..]))) catch e {
    expect e is :circular(_, _) | :cites_itself(_)
    return
  }

  names = shown.map(text => text.cut(' ').0)
  for at, parent in parent_of {
    text = shown[names.find("#{at}") else panic("#{at} was lost")]
    expect Wording.parse(text).alternatives().first().map(above => "{names[above]}")
      == parent.map(above => "#{above}")
  }
}

// A claim of a file, for a plain model of how that's put in order.
data Filed { number: Int, alternatives: List<Int>, others: List<Int>, parent: Int? = none }

fn Filed.cited(self) -> List<Int> { @alternatives + @others }

fn Filed.text(self, renumber: fn(Int) -> Int) -> Text {
  first = @alternatives.map(number => " claim {renumber(number)}").join(" or")
  "#{@number}{first}" + @others.map(number => " of claim {renumber(number)}").join("")
}

// Returns the claims that every route from the end of `path` passes through, nearest first. Returns
// none if one goes around in a circle.
fn on_every_route(file: [Filed], path: [Int]) -> List<Int>? {
  filed = try file.first_where(other => other.number == path.last())
  var routes = List<List<Int>>()
  for next in Set.of(filed.alternatives) {
    if path.has(next) { return none }
    routes.push([next] + try on_every_route(file, path + [next]))
  }

  (routes.first() else []).filter(number => routes.all(route => route.has(number)))
}

fn children(file: [Filed], parent: Int?) -> List<Filed> {
  file.filter(filed => filed.parent == parent)
}

fn branch(file: [Filed], top: Filed) -> List<Filed> {
  [top] + children(file, top.number).flat_map(child => branch(file, child))
}

fn cites_into(file: [Filed], from: Filed, to: Filed) -> Bool {
  branch(file, from).any(citer => branch(file, to).any(other => citer.cited().has(other.number)))
}

// Lists the claims below `parent`, or returns none if at some point no sibling can go next.
fn plain_order(file: [Filed], parent: Int?) -> List<Filed>? {
  var unplaced = children(file, parent), placed = List<Filed>()
  while not unplaced.is_empty() {
    ready = try unplaced.find_where(one => {
      unplaced.all(other => other == one or not cites_into(file, one, other))
    })

    next = unplaced.remove(ready)
    placed.append([next] + try plain_order(file, next.number))
  }

  placed
}

// Returns the texts that a file should open with, or none if it should be refused.
fn plainly_opened(file: [Filed]) -> List<Text>? {
  var placed = copy file
  for edit filed in placed {
    filed.parent = (try on_every_route(file, [filed.number])).first()
  }

  ordered = try plain_order(placed, none)
  numbers = Map.of_pairs(List.filled_by(ordered.size, at => (ordered[at].number, at + 1)))
  if ordered.any(filed => filed.cited().any(cited => numbers[cited] >= numbers[filed.number])) {
    return none
  }

  ordered.map(filed => filed.text(number => numbers[number]))
}

// `place` decides where a claim stands in the file, whatever its number.
data Drawn { parent: u8?, alternative: u8?, also_cited: List<u8>, place: u8 }

// Most files with references drawn at random have no order, so `cites_back` draws a likelier kind.
fn drawn_file(drawn: [Drawn], cites_back: Bool) -> List<Filed> {
  file = List.filled_by(drawn.size, at => {
    range = if cites_back { at } else { drawn.size }
    independent = Filed { number: at + 1, alternatives: [], others: [] }
    n = drawn[at].parent else return independent
    if at == 0 { return independent }

    Filed {
      number: at + 1,
      alternatives: if drawn[at].alternative is some(m) {
        [n % at + 1, m % range + 1]
      } else {
        [n % at + 1]
      },
      others: drawn[at].also_cited.first_items(2).map(m => m % range + 1),
    }
  })

  file.sorted_by(filed => drawn[filed.number - 1].place)
}

test "any file is put in the model's order, or refused if it has none" (
  drawn: List<Drawn>,
  cites_back: Bool,
) {
  file = drawn_file(drawn, cites_back)
  texts = file.map(filed => filed.text(number => number))
  shown = opened(List.filled_by(file.size, at => (file[at].number, texts[at][..]))) catch e {
    expect plainly_opened(file) is none
    (citer, cited) = match e {
      :cites_itself(at) => (at, at)
      :cannot_follow(from, to) => (from, to)
      else => panic("each first alternative is an earlier claim, but {e}")
    }

    expect file.any(filed => filed.number == citer + 1 and filed.cited().has(cited + 1))
    return
  }

  expect plainly_opened(file) == shown
}

test "a list that refers backward always has an order, if it has no later references" (
  drawn: List<Drawn>,
) {
  file = drawn_file(drawn.map(one => Drawn { ..one, also_cited: [] }), cites_back: true)
  texts = file.map(filed => filed.text(number => number))
  expect opened(List.filled_by(file.size, at => (file[at].number, texts[at][..]))).size == file.size
}
