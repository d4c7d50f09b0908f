// The panels that tell what a machine does, step by step.
import ../art/tokens { ActionChip }
import ../captions { caption }
import ../state/screens

// The steps that have fired so far.
pub view Story() {
  <aside class="aside story" aria-label="The story so far">
    <h2>"How to make breakfast"</h2>
    <div class="scroll" tabindex="0" role="region" aria-label="Steps">
      <ol>
        for i, part in screens.shown.fired() key i {
          <li class="action-{part.device.makes.name}">{caption(part.device)}</li>
        }
      </ol>
    </div>
  </aside>
}

pub view Subtitles() {
  live steps = screens.shown.steps()
  live is_guest = screens.current == :guest_replay

  <section class="dock subtitles" aria-label="Replay">
    <div tabindex="-1" autofocus>
      if screens.shown.fired().last() is some(part) {
        <p class="subtitle"><b>"{@steps}"</b> " {caption(part.device)}"</p>
        <p class="exchange">
          <ActionChip action={part.device.takes}/> "→" <ActionChip action={part.device.makes}/>
        </p>
      } else if @is_guest {
        <p class="subtitle">"Someone has built you a machine."</p>
      } else {
        <p class="subtitle">"And now the whole thing, in one shot."</p>
      }
    </div>
    <button on.click={screens.end_replay()}>
      if @is_guest { "Build my own" } else { "Skip" }
    </button>
  </section>
}
