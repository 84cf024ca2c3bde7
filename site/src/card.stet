// The card, which draws the picked fern large and straight, and spells it.
import ./reading { Fate, Reading }
import ./rules/frost { Fern }
import ./rules/spelling { Group }

// The drawing is 360 wide, and its ribs stand between these.
const first_rib = 14.0
const last_rib = 344.0

// A gap that can't be read is drawn neither long nor short, so it gives nothing away.
const unknown_pause = 10

// One of a rib's two barbed shafts.
const shaft =
  "M0 0Q6-17 19-29M2-6l-3-5m3 5l6-2M5-12l-3-6m3 6l7-2M9-17l-2-7m2 7l7-1M13-23l-1-6m1 6l6 0"

// Where each knock is along the stem.
fn places_of(fern: Fern, knocks: Int) -> List<F64> {
  var ticks: List<Int> = [0]
  for k in 0..knocks - 1 {
    ticks.push(ticks[k] + (spelling.pause_after(fern, k) else unknown_pause))
  }

  ticks.map(tick => first_rib + (last_rib - first_rib) * F64(tick) / F64(ticks[knocks - 1]))
}

// The spelling, for a screen reader.
fn in_words(fern: Fern) -> Text {
  Group.all
    .map(group => {
      gaps = List.filled_by(group.last - group.first, k => {
        Text(spelling.gap_after(fern, group.first + k)?.name else "unknown")
      })

      "{group.label} {spelling.sign_of(fern, group) else "unknown"}: {gaps.join(" ")}."
    })
    .join(" ")
}

table gap_mark(gap: spelling.Gap?) -> Str {
  some(:long)  => "L"
  some(:short) => "S"
  none         => "?"
}

fn tally(fate: Fate, count: Int) -> Text {
  match fate {
    :standing => "{count.with_noun("rib", "ribs")} standing"
    :melted => "{count} melted"
    :lost => "{count.with_noun("knock", "knocks")} never came"
    :awaited => "{count} not due yet"
  }
}

pub view Card(shown: Reading) {
  <div class="spelling" role="status">
    if shown.fern() is some(fern) {
      fates = shown.fates()
      <Drawing fern={fern} fates={fates}/>
      if fern.purpose == :question {
        <p class="verdict">"A question spells nothing."</p>
      } else {
        <p class="sr-only">{in_words(fern)}</p>
        <div class="groups" aria-hidden="true">
          for group in Group.all {
            <div>
              <b>{spelling.sign_of(fern, group) else "?"}</b>
              <span>{group.label}</span>
              <span>"knocks {group.first + 1}–{group.last + 1}"</span>
            </div>
          }
        </div>
      }
      <ul class="tally">
        for fate in Fate.all {
          count = fates.count(other => other == fate)
          if fate == :awaited and count == 0 { continue }
          <li>
            <svg viewBox="-6 -8 14 16" aria-hidden="true"><Knock fate={fate} size={0.28}/></svg>
            {tally(fate, count)}
          </li>
        }
      </ul>
    } else if shown.message is none {
      <p class="verdict">"Nothing is picked."</p>
    } else {
      <p class="verdict">"No knock of it has reached this bracket."</p>
    }
  </div>
  <p class="code">
    "A group's long gaps (L) add 1, 2 and 4 in turn and its short ones (S) 0, "
    "to count along a–h, 1–8, or queen, rook, bishop, knight."
  </p>
}

view Drawing(fern: Fern, fates: [Fate]) {
  places = places_of(fern, fates.size)

  <svg
    class="fern"
    class.question={fern.purpose == :question}
    viewBox="0 0 360 90"
    aria-hidden="true"
  >
    if fern.purpose != :question {
      // Each group's band leads down to its fifth of the card.
      for k, group in Group.all key k {
        (from, to) = (places[group.first], places[group.last])
        <path
          class="band"
          class.odd={k % 2 == 1}
          d="M{from} 0H{to}V76L{72 * k + 72} 90H{72 * k}L{from} 76Z"
        />
      }
      for k, x in places key k {
        <path class="guide" d="M{x} 32V76"/>
        if places.get(k + 1) is some(next) {
          <text x={(x + next) / 2} y="74">{gap_mark(spelling.gap_after(fern, k))}</text>
        }
      }
    }
    <path class="standing" d="M0 32H{last_rib}"/>
    for k, fate in fates key k {
      <g transform="translate({places[k]} 32)">
        <Knock fate={fate} size={1.05 - places[k] / 650}/>
      </g>
    }
  </svg>
}

// A melted rib is a drop, and a knock that never came is a cross.
view Knock(fate: Fate, size: F64) {
  match fate {
    :standing => <g class="standing">
      <path d={shaft} transform="scale({size})"/>
      <path d={shaft} transform="scale({size} {-size})"/>
    </g>
    :melted => <path class="melted" d="M0-8C2-4 4.5-1 4.5 2A4.5 4.5 0 0 1-4.5 2C-4.5-1-2-4 0-8Z"/>
    :lost => <path class="lost" d="M-4-4L4 4M-4 4L4-4"/>
    :awaited => <circle class="awaited" r="3.5"/>
  }
}
