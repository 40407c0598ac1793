// The grid has a row and a column for each fighter. A pairing is drawn on both sides of the
// diagonal, so that one fighter's row has all of theirs.
import widgets/list_keys { Axis }
import ../../share/pairing { Pairing }
import ../../share/status { Status }
import ../../src/board { Board }
import ../../src/standing { Standing }
import ./status_views { StandingIcon, describe }

// With more fighters than this, the squares shrink, and the grid scrolls under its headings.
const roomy_size = 14

// The squares are one stop for the Tab key, and the arrows move among them.
pub view Grid(board: Board, highlight: Status?) {
  live standings = Map.of(board.standings, it => (it.matchup.pairing(), copy it))
  live size = board.fighters.size
  var focused: (Size, Size) = (0, 0)

  // The square that last had the focus may have gone, with a retired fighter.
  live cursor = if max(@focused.0, @focused.1) < @size { @focused } else { (0, 0) }

  // Returns whether the key was one that moves.
  fn press(key: Str) -> Bool {
    (row, column) = @cursor
    if step(key, :row, column, @size) is some(next_column) {
      Window.focus("square-{row}-{next_column}")
    } else if step(key, :column, row, @size) is some(next_row) {
      Window.focus("square-{next_row}-{column}")
    } else {
      return false
    }

    true
  }

  <div class="grid-frame" class.crowded={board.fighters.size > roomy_size}>
    <table class="grid" aria-label="Pairings">
      <thead>
        <tr>
          <td></td>
          for fighter in board.fighters { <th scope="col"><span>{fighter.name}</span></th> }
        </tr>
      </thead>
      <tbody
        on.keydown={
          is_shortcut = event.alt or event.ctrl or event.meta
          if not is_shortcut and press(event.key) { event.prevent_default() }
        }
      >
        for row, fighter in board.fighters {
          <tr>
            <th scope="row">
              <a href="/fighters/{fighter.id}">{fighter.name}</a>
              <small>"v{fighter.version}"</small>
            </th>
            for column, opponent in board.fighters {
              standing = @standings.get(Pairing.between(fighter.id, opponent.id)) else continue
              <td>
                <Square
                  standing={standing}
                  names="{fighter.name} vs {opponent.name}"
                  id="square-{row}-{column}"
                  href="/pairings/{fighter.id}/{opponent.id}"
                  class.dimmed={highlight is not none and highlight != standing.status}
                  tabindex={if (row, column) == @cursor { 0 } else { -1 }}
                  on.focus={@focused = (row, column)}
                />
              </td>
            }
          </tr>
        }
      </tbody>
    </table>
  </div>
}

fn step(key: Str, axis: Axis, from: Size, size: Size) -> Size? {
  list_keys.item_after(try list_keys.move_for(key, axis), from, size, :stop, _ => true)
}

view Square(standing: Standing, names: Str, ...a) {
  live label = "{names}: {describe(standing)}"

  <a
    class="square"
    class.mirror={standing.matchup.pairing().is_mirror()}
    class.was-broken={standing.has_fix_to_confirm}
    data-status={standing.status.name}
    aria-label={@label}
    data-tip={@label}
    ...
  >
    <StandingIcon standing={standing}/>
  </a>
}
