// The title cards: the opening titles, the announcement of the turn, and the result.
import ./game
import ./history { Tally }
import ./rules/crew { Crew }
import ./rules/festival { Festival, Night, Score }
import ./rules/homeward { Homeward, Strike }
import ./rules/pilot { Skipper }
import ./rules/race { Race }
import ./rules/units { whole_meters }
import ./wording

table introduce(skipper: Skipper) -> (Str, Str) {
  :ferryman  => ("The Ferryman", "easy-going")
  :trickster => ("The Trickster", "all stutter")
  :champion  => ("The Champion", "like clockwork")
}

pub view Cards() {
  live is_turning = game.screening.race.scene() == :title_card
  live is_over = game.screening.is_over()

  if game.mode == :titles {
    <Titles/>
  } else if @is_turning {
    <div class="intertitle" role="alert">
      <div class="title-card">
        <Lotus/>
        <h2>"The river turns!"</h2>
        <p class="aside" lang="fr">"Le fleuve change de sens !"</p>
        <Verdict/>
      </div>
    </div>
  } else if @is_over {
    <Result race={game.screening.race} festival={game.festival}/>
  }
}

view Verdict() {
  if game.screening.verdict() is some(verdict) {
    <p class="verdict">{wording.announce(verdict)}</p>
  }
}

view Lotus() {
  <svg class="lotus" viewBox="-110 -30 220 34" aria-hidden="true">
    for side in [1, -1] {
      <path
        transform="scale({side} 1)"
        d="M0 0C8-8 7-19 0-28M0 0C11-3 16-12 15-22Q9-20 6-15M0 0C13 1 22-5 26-14Q18-14 14-10M24 0H100l4-3 4 3-4 3-4-3"
      />
    }
  </svg>
}

view Titles() {
  <section class="title-card billing opening" aria-label="Opening titles">
    <p class="kicker">"The Water Festival · Phnom Penh"</p>
    <h1>"When the River Turns"</h1>
    <Lotus/>
    <p>
      <b>"Row out. "</b>
      "Every stroke leaves a ring, and even strokes travel farthest. "
      "A big stutter leaves a jagged, broken ring, whose rim snags your rival."
    </p>
    <p>
      <b>"Watch the hyacinths. "</b>
      "When they stop, the river turns, and the two boats trade places."
    </p>
    <p>
      <b>"Race home "</b>
      "from wherever your rival got to, striking each of their rings as you reach it."
    </p>
    <p>
      <b>"Win lanterns "</b>
      "over three nights: two for a race, and one for calling the turn first. "
      "To call, press and hold once the water slackens. Too soon, and your rival gets it."
    </p>
    <button class="primary" aria-label="Two players" autofocus on.click={game.begin_festival(none)}>
      "Two players" <kbd>{Crew.naga.key}</kbd> "and" <kbd>{Crew.hamsa.key}</kbd>
    </button>
    <p class="aside">"or row alone, against"</p>
    <div class="choices">
      for skipper in Skipper.all { <Rival skipper={skipper}/> }
    </div>
  </section>
}

view Rival(skipper: Skipper) {
  (name, manner) = introduce(skipper)
  tally = history.against(skipper)
  tally_id: HtmlName? = if tally == Tally {} { none } else { "tally-{skipper.name}" }

  <button
    class="skipper"
    aria-label={name}
    aria-describedby={tally_id}
    on.click={game.begin_festival(skipper)}
  >
    {name} <small>{manner}</small>
    if tally_id is not none {
      <span id="tally-{skipper.name}" title="Your festivals against this crew">
        "{tally.won} won, {tally.lost} lost"
      </span>
    }
  </button>
}

view Result(race: Race, festival: Festival) {
  outcome = race.outcome() else return

  <section
    class="title-card billing"
    class.finale={festival.outcome() is not none}
    aria-label="The result"
  >
    <p class="kicker">
      "Night {festival.night().number} · " <span>"End of reel {race.river.reel}"</span>
    </p>
    <div role="alert">
      if festival.outcome() is some(festival_outcome) {
        <h2>{wording.festival_heading(festival_outcome)}</h2>
        <p class="aside">{wording.final_score(festival, festival_outcome)}</p>
      } else if outcome is :won(winner) {
        <h2>"The {winner.title} wins"</h2>
        <p class="aside">{wording.margin(race, winner)}</p>
      } else {
        <h2>"A dead heat"</h2>
      }
    </div>
    <div class="halves">
      if festival.outcome() is not none { <Nights scores={festival.earlier + [festival.tonight]}/> }
      <div>
        <p class="prize">{wording.prize(race, outcome, festival.outcome() is not none)}</p>
        <Verdict/>
      </div>
    </div>
    if race.home is some(home) {
      <div class="halves">
        for crew in Crew.all {
          <Record crew={crew} rowed_out={race.out.of(crew).position} boat={home.of(crew)}/>
        }
      </div>
      <Legend/>
    }
    <div class="choices">
      <button class="primary" autofocus on.click={game.go_on()}>
        if festival.outcome() is none { "Next night" } else { "Another festival" }
      </button>
      <button on.click={game.show_titles()}>"Back to the titles"</button>
    </div>
  </section>
}

// Who took each night's race and its call's lantern, and the lanterns that each crew earned by
// them.
view Nights(scores: List<Score>) {
  <table class="nights">
    <thead>
      <tr>
        for heading in ["Night", "Race", "Call"] { <th scope="col">{heading}</th> }
        for crew in Crew.all { <th scope="col">{crew.short}</th> }
      </tr>
    </thead>
    <tbody>
      for index, score in scores key index {
        <tr>
          <th scope="row">{Night.all[index].title}</th>
          <td>
            if score.outcome is some(:won(crew)) { {crew.short} } else { "Dead heat" }
          </td>
          <td>{score.verdict?.lantern()?.short else "Nobody"}</td>
          for crew in Crew.all { <td>{score.lanterns(crew)}</td> }
        </tr>
      }
    </tbody>
  </table>
}

// How one crew did, over a picture of the rhythm that it inherited.
view Record(crew: Crew, rowed_out: Int, boat: Homeward) {
  struck = boat.rings_struck()
  clean = boat.marks.count(mark => mark == :clean)

  <div class="record">
    <h3 class="crew-{crew.name}">
      {crew.title} <span>" {game.festival.lanterns(crew).with_noun("lantern", "lanterns")}"</span>
    </h3>
    <svg class="rhythm" viewBox="0 -11 480 22" aria-hidden="true">
      for index, ring in boat.rings key index {
        x = ring.position * 470 / (boat.rings.last() else ring).position
        <Mark fate={boat.mark_of(index)} is_broken={ring.is_broken} x={x}/>
      }
    </svg>
    <p>
      "Stranded its rival {whole_meters(rowed_out)} m out. "
      <br/>
      if boat.rings.is_empty() {
        "Was left no rings to strike."
      } else {
        "Struck {struck} of {boat.rings.size.with_noun("ring", "rings")}, {clean} cleanly, "
        "with {boat.snags().with_noun("snag", "snags")} "
        "and {boat.splashes.with_noun("splash", "splashes")}."
      }
    </p>
  </div>
}

// One ring of a strip. Its shape says whether it was broken, and its tone what became of it, except
// that a snag is a cross.
view Mark(fate: Strike?, is_broken: Bool, x: Int = 0) {
  <g class="ring-{fate?.name else "ahead"}" transform="translate({x} 0)">
    if fate == :snag {
      <path d="M-4-6 4 6M4-6-4 6"/>
    } else if is_broken {
      <polygon points="0,-10 3,0 0,10 -3,0"/>
    } else {
      <ellipse rx="2.6" ry="4.5"/>
    }
  </g>
}

const legend: List<(Text, Strike?, Bool)> = [
  ("clean", :clean, false), ("early or late", :early, false), ("missed", :missed, false),
  ("not reached", none, false), ("broken", :clean, true), ("snagged", :snag, true),
]

view Legend() {
  <ul class="legend" aria-label="Key to the rings">
    for (meaning, fate, is_broken) in legend key meaning {
      <li>
        <svg viewBox="-6 -11 12 22" aria-hidden="true">
          <Mark fate={fate} is_broken={is_broken}/>
        </svg>
        {meaning}
      </li>
    }
  </ul>
}
