// Compares the outline with a plain model, in which claims have lasting ids and are only numbered
// when they're shown.
import ./coverage
import ./outline { Outline, Refusal, Role }
import ./wording { Wording }

type Feature = lid | spout | whistle

fn names(features: [Feature]) -> List<Text> { features.map(feature => "{feature.name}") }

// Each number picks one of the claims that exist when the step is taken.
type Step =
  | add_independent(Feature)
  | add_child(u8, Feature, mentioned: Feature?, also_cited: u8?)
  | reword(u8, parent: u8, also_cited: u8?)
  | move_under(u8, u8?)
  | move_up(u8)
  | move_down(u8)
  | indent(u8)
  | outdent(u8)
  | retag(u8, Role, List<Feature>)
  | lift(u8)
  | remove(u8)

data Node {
  id: Int,
  parent: Int? = none,
  also_cited: Int? = none,
  introduces: List<Feature>,
  mentions: List<Feature> = [],
}

// Whether its other reference keeps it from being moved under `parent`.
fn Node.needs_rewording(self, parent: Int?) -> Bool {
  @also_cited is not none and parent != @parent and (parent is none or parent == @also_cited)
}

// Siblings are in the order that they have in `nodes`.
type Model { nodes: List<Node> = [] }

fn Model.index(self, id: Int) -> Size {
  @nodes.find_where(node => node.id == id) else panic("there's no node {id}")
}

fn Model.below(self, parent: Int?) -> List<Node> {
  @nodes.filter(node => node.parent == parent).flat_map(node => [node] + @below(node.id))
}

fn Model.number(self, id: Int) -> Int { Model { nodes: @below(none) }.index(id) + 1 }

fn Model.lineage(self, id: Int?) -> List<Node> {
  node = @nodes[@index(id else return [])]
  [node] + @lineage(node.parent)
}

// Returns the sibling that's this many places after a node.
fn Model.sibling(self, node: Node, offset: Int) -> Node? {
  siblings = @nodes.filter(other => other.parent == node.parent)
  siblings.get((siblings.find(node) else panic("a node is among its siblings")) + offset)
}

fn Model.text(self, node: Node) -> Text {
  parent = node.parent else return "A pot{node.id}."
  extra = if node.also_cited is some(cited) { " and {@number(cited)}" } else { "" }
  "The pot{node.id} of claim {@number(parent)}{extra}."
}

// Returns a refusal's words for each claim of `changed` that cites itself or a later one.
fn Model.objections(self, changed: Model) -> List<Text> {
  changed.nodes.filter_map(node => {
    cited = try node.also_cited
    if changed.number(cited) < changed.number(node.id) { return none }
    if cited == node.id { return "claim {@number(cited)} would cite itself" }

    is_new = not @nodes.any(other => other.id == node.id)
    citer = if is_new { "the new claim" } else { "claim {@number(node.id)}" }
    "{citer} would come before claim {@number(cited)}, which it cites"
  })
}

// Becomes `changed` as the tree is edited, unless that should be refused.
fn Model.change(
  edit self,
  edit tree: Outline,
  take changed: Model,
  how: fn(edit Outline) fails Refusal,
) {
  objections = @objections(changed)
  how(edit tree) catch refusal {
    expect objections.has("{refusal}")
    return
  }

  expect objections == []
  self = changed
}

fn Model.add(edit self, edit tree: Outline, node: Node) {
  words = Wording.parse(@text(node))
  @change(edit tree, Model { nodes: @nodes + [node] }, (edit edited) => {
    at = edited.add(words)
    edited.set_tags(at, :introduces, names(node.introduces))
    edited.set_tags(at, :mentions, names(node.mentions))
  })
}

// Replaces the node that has the same id. With a new parent, it becomes that one's last child.
fn Model.replaced(self, node: Node) -> Model {
  var nodes = @nodes
  at = @index(node.id)
  is_moved = nodes.remove(at).parent != node.parent
  nodes.insert(if is_moved { nodes.size } else { at }, node)
  Model { nodes }
}

fn Model.step(edit self, edit tree: Outline, step: Step, new_id: Int) {
  if step is :add_independent(feature) {
    return @add(edit tree, Node { id: new_id, introduces: [feature] })
  }

  shown = @below(none)
  count = shown.size
  if count == 0 { return }
  match step {
    :add_independent(_) => {}
    :add_child(n, feature, mentioned, cited) => @add(edit tree, Node {
      id: new_id,
      parent: shown[n % count].id,
      also_cited: cited.map(m => shown[m % count].id),
      introduces: [feature],
      mentions: if mentioned is some(other) { [other] } else { [] },
    })
    :reword(n, under, cited) => {
      node = shown[n % count]
      parent = shown[under % count].id
      reworded = Node { ..node, parent, also_cited: cited.map(m => shown[m % count].id) }
      words = Wording.parse(@text(reworded))
      if @lineage(parent).has(node) {
        expect tree.reword(n % count, words) fails :own_branch(_, _)
        return
      }

      @change(edit tree, @replaced(reworded), (edit edited) => {
        _ = edited.reword(n % count, words)
      })
    }
    :move_under(n, under) => {
      node = shown[n % count]
      target = under.map(m => Size(m % count))
      parent = target.map(at => shown[at].id)
      if @lineage(parent).has(node) or node.needs_rewording(parent) {
        expect tree.move_under(n % count, target) fails _
        return
      }

      @change(edit tree, @replaced(Node { ..node, parent }), (edit edited) => {
        _ = edited.move_under(n % count, target)
      })
    }
    :move_up(n) | :move_down(n) => {
      node = shown[n % count]
      other = @sibling(node, if step is :move_up(_) { -1 } else { 1 }) else {
        if step is :move_up(_) {
          expect tree.move_up(n % count) fails :first_sibling
        } else {
          expect tree.move_down(n % count) fails :last_sibling
        }

        return
      }

      var changed = self
      changed.nodes.swap(@index(node.id), @index(other.id))
      @change(edit tree, changed, (edit edited) => {
        _ = if step is :move_up(_) {
          edited.move_up(n % count)
        } else {
          edited.move_down(n % count)
        }
      })
    }
    :indent(n) => {
      node = shown[n % count]
      above = @sibling(node, -1) else {
        expect tree.indent(n % count) fails :first_sibling
        return
      }

      if node.needs_rewording(above.id) {
        expect tree.indent(n % count) fails :already_cited(_)
        return
      }

      @change(edit tree, @replaced(Node { ..node, parent: above.id }), (edit edited) => {
        _ = edited.indent(n % count)
      })
    }
    :outdent(n) => {
      [node, parent, ..] = @lineage(shown[n % count].id) else {
        expect tree.outdent(n % count) fails :independent
        return
      }

      if node.needs_rewording(parent.parent) {
        expect tree.outdent(n % count) fails _
        return
      }

      var changed = Model { nodes: @nodes.filter(other => other.id != node.id) }
      changed.nodes.insert(changed.index(parent.id) + 1, Node { ..node, parent: parent.parent })
      @change(edit tree, changed, (edit edited) => { _ = edited.outdent(n % count) })
    }
    :retag(n, role, drawn) => {
      features = Set.of(drawn).keys()
      tree.set_tags(n % count, role, names(features))
      edit node = @nodes[@index(shown[n % count].id)]
      if role is :introduces { node.introduces = features } else { node.mentions = features }
    }
    :lift(n) => {
      [node, parent, ..] = @lineage(shown[n % count].id) else return
      feature = @nodes[@index(node.id)].introduces.pop() else return
      tree.lift(n % count, feature.name)
      @nodes[@index(node.id)].mentions.push_unique(feature)
      @nodes[@index(parent.id)].introduces.push_unique(feature)
    }
    :remove(n) => {
      kept = @nodes.filter(node => not @lineage(node.id).has(shown[n % count]))
      if kept.any(node => node.also_cited is some(id) and not kept.any(other => other.id == id)) {
        expect tree.remove(n % count) fails :still_cited(_, _)
        return
      }

      tree.remove(n % count)
      @nodes = kept
    }
  }
}

test "numbers, references, tags, matches and flags agree with the model" (
  steps: List<Step>,
  example: List<Feature>,
) {
  var model = Model {}, tree = Outline.new()
  features = Set.of(names(example))
  for id, step in steps {
    model.step(edit tree, step, id)
    shown = model.below(none)
    expect tree.claims.map(item => item.wording.text()) == shown.map(node => model.text(node))

    for at, node in shown {
      expect tree.claims[at].introduces == names(node.introduces)
      expect tree.claims[at].mentions == names(node.mentions)

      lineage = model.lineage(node.id)
      needed = lineage.reversed().flat_map(above => above.introduces + above.mentions)
      lacking = Set.of(needed).keys().filter(feature => not example.has(feature))
      expect coverage.matches(tree, at, features) == lacking.is_empty()
      expect coverage.lacking(tree, at, features) == names(lacking)

      unintroduced = node.mentions.filter(f => not lineage.any(above => above.introduces.has(f)))
      expect coverage.flagged(tree, at) == names(unintroduced)
    }
  }
}
