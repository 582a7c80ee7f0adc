// The page's frame.
import widgets/dialog
import ./bench { Bench }
import ./collection
import ./controls { Controls }
import ./double_clicks
import ./game
import ./help { Help }
import ./hints { Hints }
import ./keys
import ./ledger { Ledger }
import ./look_back { LookBack }
import ./report { Report }
import ./rules/puzzles { puzzles }
import ./saving/records
import ./showcase { Showcase }
import ./sound { SoundSwitch }
import ./speaker { Speaker, WebAudio }
import ./tray { Tray }
import ./warnings { Warnings }

with Speaker = WebAudio {}

// No picture is forgotten unless the player has said yes to a question.
claim before collection.forget(_) { dialog.confirm returned true }

// The claims about `forget` and `keep` would say little if other code could go around them.
claim never uses records.add_forgetting except [collection.forget]
claim never uses records.add_win except [collection.keep]
claim never uses records.remove_wins except [collection.forget, collection.keep]

view Page() {
  if not game.has_opened { return }

  <main class="dark" on.keydown={keys.press(event)}>
    <header>
      <h1>"One Flash " <span>"Through a Diamond"</span></h1>
      <p class="muted">"Send each color out by its striped facet, and into its cup."</p>
    </header>
    <Introduction/>
    <div class="stage"><Bench/></div>
    <div class="panel"><Controls/><Report/><LookBack/><Hints/><Showcase/></div>
    <div class="shelf"><Tray/><Ledger/><div class="row"><Help/><SoundSwitch/></div></div>
    <dialog.ConfirmDialog/>
  </main>
}

view Introduction() {
  <hgroup id="introduction">
    <p class="eyebrow">
      "Stone {game.position + 1} of {puzzles.size} · {game.puzzle.stone.material.label}"
    </p>
    <h2 id="stone-name" tabindex="-1">{game.puzzle.name}</h2>
    <p>{game.puzzle.lesson}</p>
    <Warnings/>
  </hgroup>
}
