// The panel that's open while Read is on.
import icons { Icon }
import page
import ./card { Card }
import ./reading { Reading }
import ./rules/exchange { Exchange }
import ./story

pub view Reader(shown: Reading, on.step_back, on.step_on, on.choose_move: Int) {
  <section class="reader" aria-label="Reading the frost">
    <div class="steps">
      <button class="small" disabled={shown.earlier() is none} on.click={on.step_back()}>
        <Icon name={icons.chevron_left}/>"Earlier"
      </button>
      <p>"Pick any fern, or a move."</p>
      <button class="small" disabled={shown.later() is none} on.click={on.step_on()}>
        "Later"<Icon name={icons.chevron_right}/>
      </button>
    </div>
    <Card shown={shown}/>
    <Score
      talk={shown.house.night.exchange}
      chosen={shown.chosen_move()}
      last_made={shown.game().turns.size - 1}
      on.choose={on.choose_move(value)}
    />
  </section>
}

// The whole game. It scrolls to the last move that the boards show.
view Score(talk: Exchange, chosen: Int?, last_made: Int, on.choose: Int) {
  task follow {
    restart on last_made

    await next_draw()
    scroll_score_to(last_made)
  }

  turns = talk.turns()

  <ol id="score" class="score" aria-label="Score">
    for first in 0..turns.size by 2 {
      <li>
        <span aria-hidden="true">"{first / 2 + 1}."</span>
        for turn in first..min(first + 2, turns.size) {
          <button
            id="move-{turn}"
            class="plain"
            aria-label={story.numbered(talk, turn)}
            aria-current={turn == chosen}
            on.click={on.choose(turn)}
          >
            {turns[turn].notation()}
          </button>
        }
      </li>
    }
  </ol>
}

// A short panel scrolls too, but has to keep still, or Earlier and Later would leave the pointer.
fn scroll_score_to(turn: Int) {
  (some(list), some(first), some(move)) =
    (page.rect("#score"), page.rect("#move-0"), page.rect("#move-{turn}")) else return
  spare = list.height - move.height
  if list.y <= move.y <= list.y + spare { return }
  Window.scroll("score", 0, (move.y - first.y - spare / 2).to_int_clamped())
}
