// The folding tree of names.
import icons { Icon }
import extra/tree_view
import extra/tree_view/movable
import extra/viewers/trees
import widgets/toasts
import ../focus
import ../forms/current
import ../plan/refusal { Refusal }
import ../report/outline { Node }
import ../state
import ./node_row { NodeRow }

live nodes = outline.nodes(state.planned, state.report.caused + state.report.inherited)

// A search opens every branch, and the folds come back as they were when it's cleared.
var search = ""
var open_ids = Set<Text>()
var folded_in_search = Set<Text>()

live is_searching = not @search.is_blank()

live listed = if @is_searching {
  outline.matching(state.planned, @nodes, @search)
} else {
  @nodes.values()
}

live branch_ids = Set.of(@listed.filter_map(node => node.parent))

live open_now: List<Text> = if @is_searching {
  @branch_ids.difference(@folded_in_search).keys()
} else {
  @open_ids.keys()
}

fn set_open(ids: [Text]) {
  if @is_searching {
    @folded_in_search = @branch_ids.difference(Set.of(ids))
  } else {
    @open_ids = Set.of(ids)
  }
}

task unfold_domains {
  restart on state.domains

  for domain in state.domains { @open_ids.add(domain.text()) }
}

task unfold_trail {
  restart on focus.trail

  for id, _ in focus.trail {
    var above = @nodes.get(id)?.parent
    while copy above is some(parent) {
      @open_ids.add(parent)
      above = @nodes[parent].parent
    }
  }
}

pub view OutlinePane() {
  live content = trees.from_records(@listed, node => item(node), node => node.parent)
  live tree = tree_view.tree(
    @content,
    selected: focus.query?.name.text(),
    open: @open_now,
    selects_branches: true,
    on.select: focus.show_name(@nodes[value].name),
    on.open: set_open(value),
  )

  <section class="outline" aria-label="Outline">
    <div class="toolbar">
      <input
        type="search"
        aria-label="Filter the outline"
        placeholder="Filter by name, value or type"
        value={edit @search}
        on.input={@folded_in_search.clear()}
      />
      <button
        class="ghost icon"
        aria-label="Unfold all"
        data-tip="Unfold all"
        on.click={set_open(@branch_ids.keys())}
      >
        <Icon name={icons.chevrons_up_down}/>
      </button>
      <button
        class="ghost icon"
        aria-label="Fold all"
        data-tip="Fold all"
        on.click={set_open(domain_ids())}
      >
        <Icon name={icons.chevrons_down_up}/>
      </button>
    </div>
    if @listed.is_empty() {
      <p class="empty">"No name or record matches “{@search.trim()}”."</p>
    }
    <movable.Movable
      tree={@tree}
      label="Names"
      class="names"
      into_leaves
      on.move={propose_move(value)}
    >
      view text(row) {
        if @nodes.get(row.id) is some(node) {
          <NodeRow node={node} depth={row.depth} is_folded={row.is_open == false}/>
        }
      }
    </movable.Movable>
    <p class="hint wide-only">"Drag a name onto another to move it beneath that."</p>
  </section>
}

// A drop only opens the form, so that a slip of the mouse changes nothing.
fn propose_move(move: movable.Move) {
  node = @nodes[move.id]
  if node.parent is none {
    return toasts.show(Refusal.top_of_domain(node.name).message())
  }

  parent = move.parent else return toasts.show("A name has to stay beneath one of your domains.")
  if parent == node.parent {
    return toasts.show("Names are kept in order. Drop one on another to move it beneath that.")
  }

  current.open(:move(node.name, @nodes[parent].name.child(node.name.label())))
}

fn domain_ids() -> List<Text> {
  @listed.filter(node => node.parent is none).map(node => node.name.text())
}

fn item(node: Node) -> trees.Item { trees.Item { id: node.name.text(), label: node.label() } }
