// The grid has a row and a column for each fighter. A pairing is drawn on both sides of the
// diagonal, so that one fighter's row has all of theirs.
import ../../share/pairing { Pairing }
import ../../share/status { Status }
import ../../src/board { Board }
import ../../src/standing { Standing }
import ./status_views { StandingIcon, describe }

// With more fighters than this, the squares shrink, and the grid scrolls under its headings.
const roomy_size = 14

// The squares are one stop for the Tab key, and the arrows move among them.
pub view Grid(board: Board, highlight: Status?) {
  live standings = Map.of(board.standings, it => (it.matchup.pairing(), copy it))
  var cursor = (0, 0)

  fn move(rows: Int, columns: Int) {
    last = board.fighters.size - 1
    Window.focus(
      "square-{(@cursor.0 + rows).clamp(0, last)}-{(@cursor.1 + columns).clamp(0, last)}"
    )
  }

  <div class="grid-frame" class.crowded={board.fighters.size > roomy_size}>
    <table class="grid" aria-label="Pairings">
      <thead>
        <tr>
          <td></td>
          for fighter in board.fighters { <th scope="col"><span>{fighter.name}</span></th> }
        </tr>
      </thead>
      <tbody
        on.keydown.up.prevent={move(-1, 0)}
        on.keydown.down.prevent={move(1, 0)}
        on.keydown.left.prevent={move(0, -1)}
        on.keydown.right.prevent={move(0, 1)}
      >
        last = board.fighters.size - 1
        for row, fighter in board.fighters {
          <tr>
            <th scope="row">
              <a href="/fighters/{fighter.id}">{fighter.name}</a>
              <small>"v{fighter.version}"</small>
            </th>
            for column, opponent in board.fighters {
              standing = @standings.get(Pairing.between(fighter.id, opponent.id)) else continue
              <td>
                <Square
                  standing={standing}
                  names="{fighter.name} vs {opponent.name}"
                  id="square-{row}-{column}"
                  href="/pairings/{fighter.id}/{opponent.id}"
                  class.dimmed={highlight is not none and highlight != standing.status}
                  tabindex={
                    if (row, column) == (min(@cursor.0, last), min(@cursor.1, last)) {
                      0
                    } else {
                      -1
                    }
                  }
                  on.focus={@cursor = (row, column)}
                />
              </td>
            }
          </tr>
        }
      </tbody>
    </table>
  </div>
}

view Square(standing: Standing, names: Str, ...a) {
  live label = "{names}: {describe(standing)}"

  <a
    class="square"
    class.mirror={standing.matchup.pairing().is_mirror()}
    class.was-broken={standing.has_fix_to_confirm}
    data-status={standing.status.name}
    aria-label={@label}
    data-tip={@label}
    ...
  >
    <StandingIcon standing={standing}/>
  </a>
}
