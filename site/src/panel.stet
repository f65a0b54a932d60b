// The signing button, and what the signature has become.
import icons { Icon }
import ./desk
import ./ranks { Rank }
import ./samples { Sample }
import ./wording

pub view Standing() {
  <section class="standing" aria-label="Rank">
    <ol class="pips" aria-hidden="true">
      for rank in Rank.all[1..] {
        <li class.reached={Int(rank) <= Int(desk.rank)}></li>
      }
    </ol>
    <div role="status">
      if desk.is_blank {
        <h2>"A blank page"</h2>
        <p class="motto">
          if desk.ignores_fingers {
            "Write with a mouse or a pen."
          } else {
            "Write with a mouse, a pen or a finger."
          }
        </p>
        <p class="added">"Large, joined-up letters do best."</p>
      } else {
        <h2>{desk.rank.title}</h2>
        <p class="motto">{desk.rank.motto}</p>
        <p class="added">
          if desk.is_signed {
            {wording.latest_signing(desk.work)}
          } else {
            "Finish writing, and then sign."
          }
        </p>
      }
    </div>
    <button
      class="primary sign"
      data-tip="Add the next rank's flourishes"
      data-tip-keys="S"
      disabled={not desk.can_sign}
      on.click={desk.sign()}
    >
      if desk.rank.next() is some(next) {
        <Icon name={icons.pen_tool}/>
        "Sign as {next.style}"
      } else {
        <Icon name={icons.crown}/>
        "There is no one grander"
      }
    </button>
    <button
      disabled={not desk.is_signed}
      data-tip="Redraw the latest signing"
      data-tip-keys="T"
      on.click={desk.try_another()}
    >
      <Icon name={icons.dices}/>
      "Try other flourishes"
    </button>
  </section>
}

pub view Toolbar() {
  <div class="toolbar">
    <div class="row" role="group" aria-label="Sample names">
      <span class="muted">"Or borrow a name:"</span>
      for sample in Sample.all {
        <button class="small" on.click={desk.borrow(sample)}>{sample.title}</button>
      }
    </div>
    <div class="row">
      <button class="ghost small" disabled={not desk.folio.can_undo()} on.click={desk.undo()}>
        <Icon name={icons.undo_2}/>
        "Undo"
      </button>
      <button class="ghost small" disabled={not desk.folio.can_redo()} on.click={desk.redo()}>
        <Icon name={icons.redo_2}/>
        "Redo"
      </button>
      // New name lets fingers write again, which a blank pad may need too.
      <button
        class="ghost small"
        disabled={desk.is_blank and not desk.ignores_fingers}
        on.click={desk.start_over()}
      >
        <Icon name={icons.file}/>
        "New name"
      </button>
    </div>
  </div>
}
