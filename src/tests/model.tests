// Compares the outline with a plain model, in which claims have lasting ids and are only numbered
// when they're shown.
import ../claim_file
import ../coverage
import ../draft { Draft }
import ../flags
import ../outline { Outline, Refusal, Role }

type Feature = lid | spout | whistle

fn names(features: [Feature]) -> List<Text> { features.map(feature => "{feature.name}") }

// Each number picks one of the claims that exist when the step is taken.
type Step =
  | add_independent(Feature)
  | add_child(u8, Feature, mentioned: Feature?, also_cited: u8?)
  | add_choice(u8, u8, u8?, Feature, mentioned: Feature?)
  | add_range(u8, u8, Feature)
  | add_preceding(Feature, mentioned: Feature)
  | reword(u8, parent: u8, alternative: u8?, also_cited: u8?)
  | reword_independent(u8)
  | move_under(u8, u8?)
  | move_up(u8)
  | move_down(u8)
  | indent(u8)
  | outdent(u8)
  | retag(u8, Role, List<Feature>)
  | lift(u8)
  | remove(u8)

// How a node's first reference is written. A range is kept with the numbers that it names.
type Style = with_ors | with_commas | range(Text, List<Int>) | preceding

data Node {
  id: Int,
  alternatives: List<Int> = [],
  style: Style = :with_ors,
  parent: Int? = none,
  also_cited: Int? = none,
  introduces: List<Feature>,
  mentions: List<Feature> = [],
}

fn Node.cited(self) -> List<Int> {
  if @also_cited is some(id) { @alternatives + [id] } else { @alternatives }
}

fn Node.has_several(self) -> Bool { Set.of(@alternatives).size > 1 }

// Whether its other references keep it from being moved under `parent`.
fn Node.needs_rewording(self, parent: Int?) -> Bool {
  @has_several()
    or (@also_cited is not none and parent != @parent and (parent is none or parent == @also_cited))
}

fn Node.under(self, parent: Int?) -> Node {
  alternatives: List<Int> = if parent is some(id) {
    List.filled(max(@alternatives.size, 1), id)
  } else {
    []
  }

  Node { ..self, alternatives, parent }
}

// Siblings are in the order that they have in `nodes`. Once it's settled, that's in outline order.
type Model { nodes: List<Node> = [] }

fn Model.index(self, id: Int) -> Size {
  @nodes.find_where(node => node.id == id) else panic("there's no node {id}")
}

fn Model.below(self, parent: Int?) -> List<Node> {
  @nodes.filter(node => node.parent == parent).flat_map(node => [node] + @below(node.id))
}

fn Model.number(self, id: Int) -> Int { @index(id) + 1 }

fn Model.lineage(self, id: Int?) -> List<Node> {
  node = @nodes[@index(id else return [])]
  [node] + @lineage(node.parent)
}

// Each route begins with the node itself.
fn Model.routes(self, node: Node) -> List<List<Node>> {
  if node.alternatives.is_empty() { return [[node]] }
  Set.of(node.alternatives)
    .keys()
    .flat_map(id => @routes(@nodes[@index(id)]))
    .map(above => [node] + above)
}

fn Model.has_route_through(self, from: Int, id: Int) -> Bool {
  @routes(@nodes[@index(from)]).any(route => route.any(node => node.id == id))
}

// Gives a node the nearest parent that all of its routes pass through.
fn Model.placed(self, node: Node) -> Node {
  routes = @routes(node)
  parent = routes[0][1..].first_where(above => routes.all(route => route.has(above)))
  Node { ..node, parent: parent?.id }
}

// Returns a key that sorts a node among its siblings. One that's `displaced` comes just after the
// last whose branch its own cites. It's none if some of those wait for each other.
fn Model.place(self, node: Node, displaced: [Int], waiting: [Int]) -> List<Int>? {
  rank = displaced.find(node.id) else return [@index(node.id)]
  if waiting.has(node.id) { return none }

  cited = ([node] + @below(node.id)).flat_map(citer => citer.cited())
  var places = List<List<Int>>()
  for other in @nodes {
    is_sibling = other.parent == node.parent and other.id != node.id
    if is_sibling and cited.any(id => @lineage(id).has(other)) {
      places.push(try @place(other, displaced, waiting + [node.id]))
    }
  }

  (places.max() else [@nodes.size]) + [rank]
}

// Moves each node whose parent is out of date. `shown` has the order that they had.
fn Model.settled(self, shown: [Node]) -> Model? {
  moved = Model { nodes: @nodes.map(node => @placed(node)) }
  displaced = shown.map(node => node.id).filter(id => {
    @nodes.any(node => node.id == id and node != moved.nodes[@index(id)])
  })

  var places = Map<Int, List<Int>>()
  for node in moved.nodes { places[node.id] = try moved.place(node, displaced, []) }

  Model { nodes: Model { nodes: moved.nodes.sorted_by(node => places[node.id]) }.below(none) }
}

// Returns the sibling that's this many places after a node.
fn Model.sibling(self, node: Node, offset: Int) -> Node? {
  siblings = @nodes.filter(other => other.parent == node.parent)
  siblings.get((siblings.find(node) else panic("a node is among its siblings")) + offset)
}

fn Model.text(self, node: Node) -> Text {
  if node.alternatives.is_empty() { return "A pot{node.id}." }

  numbers = node.alternatives.map(id => "{@number(id)}")
  first = match node.style {
    :with_ors => "claim {numbers.join(" or ")}"
    :with_commas => any_one_of(numbers)
    :range(words, _) => words
    :preceding => "any preceding claim"
  }

  extra = if node.also_cited is some(cited) { " for claim {@number(cited)}" } else { "" }
  "The pot{node.id} of {first}{extra}."
}

fn any_one_of(items: [Text]) -> Text {
  "any one of claims "
    + if items is [only] {
      only
    } else {
      "{items[..items.size - 1].join(", ")} or {items[items.size - 1]}"
    }
}

fn from_to(low: Int, high: Int) -> List<Int> { List.filled_by(high - low + 1, i => low + i) }

// Writes a node's first reference afresh, if it's a phrase that names other claims than it should.
fn Model.reworded(self, node: Node) -> Node {
  alternatives = Set.of(node.alternatives).keys().sorted_by(id => @number(id))
  numbers = alternatives.map(id => @number(id))
  named = match node.style {
    :with_ors | :with_commas => return node
    :range(_, listed) => listed
    :preceding => from_to(1, @number(node.id) - 1)
  }

  if named == numbers { return Node { ..node, alternatives } }

  runs = numbers.chunks_by(number => number - (numbers.find(number) else 0))
  items = runs.flat_map(run => {
    if run.size >= 3 { ["{run[0]} to {run[run.size - 1]}"] } else { run.map(number => "{number}") }
  })

  if numbers.size <= 2 { return Node { ..node, alternatives, style: :with_ors } }
  if items.size == numbers.size { return Node { ..node, alternatives, style: :with_commas } }
  Node { ..node, alternatives, style: :range(any_one_of(items), numbers) }
}

// Returns a refusal's words for each claim of `changed` that cites itself or a later one.
fn Model.objections(self, changed: Model) -> List<Text> {
  changed.nodes.flat_map(node => node.cited().filter_map(cited => {
    if changed.number(cited) < changed.number(node.id) { return none }
    if cited == node.id { return "claim {@number(cited)} would cite itself" }

    is_new = not @nodes.any(other => other.id == node.id)
    citer = if is_new { "the new claim" } else { "claim {@number(node.id)}" }
    "{citer} would come before claim {@number(cited)}, which it cites"
  }))
}

// Becomes `edited`, with its claims settled, as the tree is edited, unless that should be refused.
fn Model.change(edit self, edit tree: Outline, edited: Model, how: fn(edit Outline) fails Refusal) {
  changed = edited.settled(@below(none)) else {
    expect how(edit tree) fails :cites_later(_, _)
    return
  }

  objections = @objections(changed)
  how(edit tree) catch refusal {
    expect objections.has("{refusal}")
    return
  }

  expect objections == []
  @nodes = changed.nodes.map(node => changed.reworded(node))
}

// The model lists every route, and each claim with alternatives can double their number.
const max_routes = 16

fn Model.add(edit self, edit tree: Outline, node: Node) {
  if node.has_several() and @routes(node).size > max_routes { return }

  words = tree.parse(@text(node), tree.size())
  @change(edit tree, Model { nodes: @nodes + [@placed(node)] }, (edit edited) => {
    at = edited.add(words)
    edited.set_tags(at, :introduces, names(node.introduces))
    edited.set_tags(at, :mentions, names(node.mentions))
  })
}

// Replaces the node that has the same id. With a new parent, it becomes that one's last child.
fn Model.replaced(self, node: Node) -> Model {
  var nodes = @nodes
  at = @index(node.id)
  is_moved = nodes.remove(at).parent != node.parent
  nodes.insert(if is_moved { nodes.size } else { at }, node)
  Model { nodes }
}

// Replaces a node that's been reworded. If it rises to a higher level, it follows the last sibling
// there whose branch it leaves or cites.
fn Model.with_new_words(self, node: Node) -> Model {
  ancestors = @lineage(node.id)[1..]
  left = ancestors.first_where(above => above.parent == node.parent) else return @replaced(node)
  cited = node.cited().flat_map(id => @lineage(id))
  var nodes = @nodes.filter(other => other.id != node.id)
  last = nodes.find_last_where(other => {
    other == left or (other.parent == node.parent and cited.has(other))
  })

  nodes.insert((last else panic("the branch that it leaves is there")) + 1, node)
  Model { nodes }
}

// Replaces a node and moves none, if a file could have the claims in that order.
fn Model.in_place(self, node: Node) -> Model? {
  typed = Model { nodes: @nodes.map(other => if other.id == node.id { node } else { other }) }
  placed = Model { nodes: typed.nodes.map(other => typed.placed(other)) }
  if placed.below(none) == placed.nodes and @objections(placed).is_empty() { placed } else { none }
}

fn Model.step(edit self, edit tree: Outline, step: Step, new_id: Int) {
  if @nodes.is_empty() and step is not :add_independent(_) { return }

  match step {
    :add_independent(feature) => @add(edit tree, Node { id: new_id, introduces: [feature] })
    :add_child(n, feature, mentioned, cited) => @add(edit tree, Node {
      id: new_id,
      alternatives: [@pick(n).id],
      also_cited: cited.map(m => @pick(m).id),
      introduces: [feature],
      mentions: if mentioned is some(other) { [other] } else { [] },
    })
    :add_choice(n, m, third, feature, mentioned) => @add(edit tree, Node {
      id: new_id,
      alternatives: @picked_ids([n, m, third]),
      introduces: [feature],
      mentions: if mentioned is some(other) { [other] } else { [] },
    })
    :add_range(n, m, feature) =>
      @add_range(edit tree, Node { id: new_id, introduces: [feature] }, @pick(n), @pick(m))
    :add_preceding(feature, mentioned) => @add(edit tree, Node {
      id: new_id,
      alternatives: @nodes.map(node => node.id),
      style: :preceding,
      introduces: [feature],
      mentions: [mentioned],
    })
    :reword(n, under, alternative, cited) =>
      @reword(edit tree, @pick(n), @picked_ids([under, alternative]), cited.map(m => @pick(m).id))
    :reword_independent(n) => @reword(edit tree, @pick(n), [], none)
    :move_under(n, under) => @move_under(edit tree, @pick(n), under.map(m => @pick(m).id))
    :move_up(n) => @move_up(edit tree, @pick(n))
    :move_down(n) => @move_down(edit tree, @pick(n))
    :indent(n) | :outdent(n) if @pick(n).has_several() => {
      at = @index(@pick(n).id)
      expect tree.indent(at) fails :several_alternatives
      expect tree.outdent(at) fails :several_alternatives
    }
    :indent(n) => @indent(edit tree, @pick(n))
    :outdent(n) => @outdent(edit tree, @pick(n))
    :retag(n, role, drawn) => @retag(edit tree, @pick(n), role, Set.of(drawn).keys())
    :lift(n) => @lift(edit tree, @pick(n))
    :remove(n) => @remove(edit tree, @pick(n))
  }
}

// Between steps, the nodes are settled.
fn Model.pick(self, n: u8) -> Node { @nodes[n % @nodes.size] }

fn Model.picked_ids(self, picks: [u8?]) -> List<Int> { picks.filter_map(n => @pick(try n).id) }

// Adds a node that depends on the range between two others.
fn Model.add_range(edit self, edit tree: Outline, node: Node, a: Node, b: Node) {
  (low, high) = (min(@number(a.id), @number(b.id)), max(@number(a.id), @number(b.id)))
  if low == high { return }

  @add(edit tree, Node {
    ..node,
    alternatives: @nodes[low - 1..high].map(other => other.id),
    style: :range("any of claims {low}-{high}", from_to(low, high)),
  })
}

fn Model.reword(
  edit self,
  edit tree: Outline,
  node: Node,
  take alternatives: List<Int>,
  also_cited: Int?,
) {
  at = @index(node.id)
  reworded = Node { ..node, style: :with_ors, alternatives, also_cited }
  words = tree.parse(@text(reworded), at)
  if not alternatives.is_empty() and alternatives.all(id => @lineage(id).has(node)) {
    expect tree.reword(at, words) fails :own_branch(_, _)
    return
  }

  if alternatives.any(id => @has_route_through(id, node.id)) {
    expect tree.reword(at, words) fails :own_branch(_, _) | :cites_itself(_) | :cites_later(_, _)
    return
  }

  changed = @in_place(reworded) else @with_new_words(@placed(reworded))
  @change(edit tree, changed, (edit edited) => { _ = edited.reword(at, words) })
}

fn Model.move_under(edit self, edit tree: Outline, node: Node, parent: Int?) {
  (at, target) = (@index(node.id), parent.map(id => @index(id)))
  if (parent is some(id) and @has_route_through(id, node.id)) or node.needs_rewording(parent) {
    expect tree.move_under(at, target) fails _
    return
  }

  @change(edit tree, @replaced(node.under(parent)), (edit edited) => {
    _ = edited.move_under(at, target)
  })
}

fn Model.move_up(edit self, edit tree: Outline, node: Node) {
  at = @index(node.id)
  above = @sibling(node, -1) else {
    expect tree.move_up(at) fails :first_sibling
    return
  }

  @change(edit tree, @swapped(node, above), (edit edited) => { _ = edited.move_up(at) })
}

fn Model.move_down(edit self, edit tree: Outline, node: Node) {
  at = @index(node.id)
  below = @sibling(node, 1) else {
    expect tree.move_down(at) fails :last_sibling
    return
  }

  @change(edit tree, @swapped(node, below), (edit edited) => { _ = edited.move_down(at) })
}

fn Model.swapped(self, a: Node, b: Node) -> Model {
  var changed = self
  changed.nodes.swap(@index(a.id), @index(b.id))
  changed
}

fn Model.indent(edit self, edit tree: Outline, node: Node) {
  at = @index(node.id)
  above = @sibling(node, -1) else {
    expect tree.indent(at) fails :first_sibling
    return
  }

  if node.needs_rewording(above.id) {
    expect tree.indent(at) fails :already_cited(_)
    return
  }

  @change(edit tree, @replaced(node.under(above.id)), (edit edited) => { _ = edited.indent(at) })
}

fn Model.outdent(edit self, edit tree: Outline, node: Node) {
  at = @index(node.id)
  [_, parent, ..] = @lineage(node.id) else {
    expect tree.outdent(at) fails :independent
    return
  }

  if node.needs_rewording(parent.parent) {
    expect tree.outdent(at) fails _
    return
  }

  var changed = Model { nodes: @nodes.filter(other => other.id != node.id) }
  changed.nodes.insert(changed.index(parent.id) + 1, node.under(parent.parent))
  @change(edit tree, changed, (edit edited) => { _ = edited.outdent(at) })
}

fn Model.retag(
  edit self,
  edit tree: Outline,
  node: Node,
  role: Role,
  take features: List<Feature>,
) {
  at = @index(node.id)
  tree.set_tags(at, role, names(features))
  if role is :introduces {
    @nodes[at].introduces = features
  } else {
    @nodes[at].mentions = features
  }
}

fn Model.lift(edit self, edit tree: Outline, node: Node) {
  at = @index(node.id)
  parent = node.parent else return
  feature = @nodes[at].introduces.pop() else return
  tree.lift(at, feature.name)
  @nodes[at].mentions.push_unique(feature)
  @nodes[@index(parent)].introduces.push_unique(feature)
}

fn Model.remove(edit self, edit tree: Outline, top: Node) {
  at = @index(top.id)
  kept = @nodes.filter(node => not @lineage(node.id).has(top))
  if kept.any(node => node.also_cited is some(id) and not kept.any(other => other.id == id)) {
    expect tree.remove(at) fails :still_cited(_, _)
    return
  }

  nodes = kept.map(node => {
    alternatives = node.alternatives.filter(id => kept.any(other => other.id == id))
    is_list = node.style is :with_ors | :with_commas

    // A list that loses a claim is written afresh, as a range that names none would be.
    has_lost = is_list and alternatives != node.alternatives
    Node { ..node, alternatives, style: if has_lost { :range("", []) } else { node.style } }
  })

  @change(edit tree, Model { nodes }, (edit edited) => { _ = edited.remove(at) })
}

test "numbers, references, tags, matches and flags agree with the model" (
  steps: List<Step>,
  example: List<Feature>,
) {
  var model = Model {}, tree = Outline.new()
  for id, step in steps {
    model.step(edit tree, step, id)
    shown = model.below(none)
    expect tree.claims.map(item => item.wording.text()) == shown.map(node => model.text(node))

    // What's saved opens as the same claims, with the same alternatives.
    expect claim_file.read(claim_file.write(Draft { tree })).contents.tree == tree

    expect flags.all_flags(tree)
      == outline.positions(tree.size()).map(at => flags.flagged(tree, at).size)

    for at, node in shown {
      expect tree.claims[at].wording.alternatives()
        == node.alternatives.map(next => Size(model.number(next) - 1))
      expect tree.claims[at].introduces == names(node.introduces)
      expect tree.claims[at].mentions == names(node.mentions)

      expect tree.parent(at) == node.parent.map(parent => model.number(parent) - 1)

      expect_same_chart(model, tree, at, node, example)
    }
  }
}

fn tags_along(route: [Node]) -> List<Feature> {
  route.reversed().flat_map(node => node.introduces + node.mentions)
}

fn expect_same_chart(model: Model, tree: Outline, at: Size, node: Node, example: [Feature]) {
  features = Set.of(names(example))
  routes = model.routes(node)
  fitting = routes.filter(route => tags_along(route).all(feature => example.has(feature)))
  expect coverage.matches(tree, at, features) == not fitting.is_empty()
  expect coverage.column(tree, features)[at] == not fitting.is_empty()
  if not fitting.is_empty() {
    expect Set.of(coverage.matched_through(tree, at, features)) == model.first_steps(fitting)
  }

  needed = Set.of(tags_along(routes[0]))
    .keys()
    .filter(feature => { routes.all(route => tags_along(route).has(feature)) })

  expect coverage.lacking(coverage.sources(tree, at), features)
    == names(needed.filter(f => not example.has(f)))

  var unintroduced = List<Feature>()
  for feature in node.mentions {
    bare = routes.filter(route => not route.any(above => above.introduces.has(feature)))
    if bare.is_empty() { continue }
    unintroduced.push(feature)
    expect Set.of(flags.flag_causes(tree, at, feature.name)) == model.first_steps(bare)
  }

  expect flags.flagged(tree, at) == names(unintroduced)
}

// Returns the positions of the alternatives that some routes take first.
fn Model.first_steps(self, routes: [List<Node>]) -> Set<Size> {
  Set.of(routes.filter_map(route => route.get(1).map(next => Size(@number(next.id) - 1))))
}
