// Draws the map of the centered entry. The cards are buttons, with the wires in an SVG behind them.
import ./entry_views { KindIcon }
import ./file_tree { Id, root }
import ./link_map { Spot, Subject, Wire }
import ./survey { health_of }
import ./words
import ./workspace

// The SVG stretches sideways with the page, so widths are in its own units and heights in pixels.
const column_width = 100
const card_width = 80
const least_scale = 2
const most_scale = 3
const row_height = 64
const card_height = 46

pub view MapView(center: Id) {
  live map = link_map.lay_out(workspace.links, center, workspace.visitors)
  live width = (@map.columns - 1) * column_width + card_width
  live height = (@map.rows - 1) * row_height + card_height

  // A map that's wider than its frame opens at the center, with a little of what leads there.
  task show_center {
    restart on center

    await next_draw()
    Window.scroll("map-scroller", (left(@map.cards[0].spot) - card_width / 4) * least_scale, 0)
  }

  <figure class="map" aria-label="Map of the links round {workspace.tree.path(center)}">
    <div class="scroller" id="map-scroller">
      <div
        class="board"
        style.height="{@height}px"
        style.min-width="{@width * least_scale}px"
        style.max-width="{@width * most_scale}px"
      >
        <svg viewBox="0 0 {@width} {@height}" preserveAspectRatio="none" aria-hidden="true">
          for index, wire in @map.wires key index {
            <path d={curve(wire)} class.dashed={wire.goes_elsewhere}/>
          }
        </svg>
        for index, card in @map.cards key index {
          <div
            class="slot"
            class.from-left={@map.wires.any(wire => wire.to == card.spot and not goes_down(wire))}
            class.from-above={@map.wires.any(wire => wire.to == card.spot and goes_down(wire))}
            style.left="{100.0 * F64(left(card.spot)) / F64(@width)}%"
            style.width="{100.0 * F64(card_width) / F64(@width)}%"
            style.top="{top(card.spot)}px"
            style.height="{card_height}px"
          >
            <Face subject={card.subject}/>
          </div>
        }
      </div>
    </div>
    <figcaption class="hint">
      if @map.wires.is_empty() { "No link comes this way." } else { "Click a card to center it." }
      if @map.wires.any(wire => wire.goes_elsewhere) {
        " A link on a dashed line ends somewhere else."
      }
      if @map.left_out > 0 {
        " The list below has {@map.left_out.with_noun("more link", "more links")}."
      }
    </figcaption>
  </figure>
}

view Face(subject: Subject) {
  match subject {
    :center(id) => <EntryCard id={id} class="center" aria-current="true"/>
    :visitor(id) | :hop(id) => <EntryCard id={id}/>
    :ending(:arrives(id)) => <EntryCard id={id} class="ending is-works"/>
    :ending(outcome) => {
      reason = words.ending(workspace.tree, outcome)
      <p class="face note ending is-{health_of(outcome).name}" title={reason}>{reason}</p>
    }
    :more_hops(count) => <p class="face note">"{count} more hops"</p>
  }
}

view EntryCard(id: Id, ...button) {
  entry = workspace.tree.entries[id]

  <button class="plain face" title={workspace.tree.path(id)} on.click={workspace.center(id)} ...>
    <KindIcon kind={entry.kind}/>
    <span>
      <strong>{entry.name}</strong>
      if id != root { <small>"in {workspace.tree.path(entry.folder)}"</small> }
    </span>
  </button>
}

fn left(spot: Spot) -> Int { spot.column * column_width }

fn top(spot: Spot) -> Int {
  (spot.row * F64(row_height)).to_int() else panic("rows are few")
}

fn goes_down(wire: Wire) -> Bool { wire.from.column == wire.to.column }

fn curve(wire: Wire) -> Text {
  if goes_down(wire) {
    return "M{left(wire.from) + card_width / 2} {top(wire.from) + card_height} V{top(wire.to)}"
  }

  (start_x, end_x) = (left(wire.from) + card_width, left(wire.to))
  (start_y, end_y) = (top(wire.from) + card_height / 2, top(wire.to) + card_height / 2)

  // The wire is level before it ends, so that it meets its arrowhead squarely.
  (bend_x, level_x) = (start_x + 8, end_x - 4)
  "M{start_x} {start_y} C{bend_x} {start_y} {bend_x} {end_y} {level_x} {end_y} H{end_x}"
}
