// The guest list, with each piece as it will print.
import icons { Icon }
import extra/sortable { Sortable }
import ./copies
import ./desk
import ./double_press { JumpButton }
import ./everyone
import ./guest { Guest }
import ./guests
import ./ink { PieceInk }
import ./printing
import ./ranks { Rank }
import ./reader
import ./removals
import ./stationery { Stock }
import ./wording

// This goes under the pad.
pub view GuestBar() {
  <div class="guest-bar">
    <button disabled={desk.is_blank} on.click={guests.add()}>
      <Icon name={icons.user_plus}/>
      "Add to guest list"
    </button>
    if copies.opened is some(saved) {
      <button on.click={copies.keep_changes()}><Icon name={icons.check}/>"Keep changes"</button>
      <p role="status">
        "This is a copy of guest {guests.number_of(saved.id) else 0}"
        if copies.is_behind {
          ", who has changed since. Keep changes would replace that."
        } else {
          "."
        }
      </p>
    } else if desk.source is not none and not guests.is_loading {
      <p role="status">"This is a copy of a guest who's no longer listed."</p>
    }
    <JumpButton class="link end" on.click={Window.scroll_to("guests")}>
      <span role="status">"{guests.ids.size.with_noun("guest", "guests")} listed"</span>
      <Icon name={icons.arrow_down}/>
    </JumpButton>
  </div>
}

pub view Gallery() {
  <section id="guests" class="guests paper light" aria-labelledby="guests-title" tabindex="-1">
    <hgroup>
      <h2 id="guests-title">"The Guest List"</h2>
      <p>
        "Each piece is {printing.stock.width} × {printing.stock.height} mm, and is shown as it will print. Print at 100%, or actual size."
      </p>
    </hgroup>
    <div class="controls">
      <fieldset class="segmented" aria-label="Stationery">
        for stock in Stock.all {
          <button aria-pressed={stock == printing.stock} on.click={printing.choose(stock)}>
            {stock.title}
          </button>
        }
      </fieldset>
      <SignEveryone/>
      <button
        class="primary"
        disabled={not reader.is_ready or everyone.sign.running}
        on.click={printing.print_guests()}
      >
        <Icon name={icons.printer}/>
        "Print the guests"
      </button>
      if removals.can_take_back {
        <button on.click={removals.take_back()}>
          <Icon name={icons.undo_2}/>"Take back the removal"
        </button>
      }
    </div>
    <div class="progress">
      if everyone.sign.running and everyone.progress is some(now) {
        <progress aria-label="Guests signed" max={now.due()} value={now.tried()}></progress>
      }
      if reader.unread.size > 1 { <p>"Reading {reader.unread.size} more guests…"</p> }
      <p role="status">{everyone.progress?.line(everyone.sign.running) else ""}</p>
    </div>
    if guests.is_unavailable {
      <p class="nobody" role="alert">"The browser won't let this page read its guest list."</p>
    } else if guests.ids.is_empty() and not guests.is_loading {
      <p class="nobody">"Nobody is invited yet. Write a name, and add it to the guest list."</p>
    }
    <Sortable
      class="pieces"
      items={guests.ids}
      id={id => copy id}
      name={id => "guest {guests.number_of(id) else 0}"}
      label="Guests"
      flow={:across}
      by_handle_only={true}
      on.move={guests.move(value.id, value.before)}
    >
      view row(id) { <Tile id={id}/> }
    </Sortable>
  </section>
}

view SignEveryone() {
  var rank = Rank.knight

  <div class="everyone">
    if everyone.sign.running {
      <button disabled={everyone.is_stopping} on.click={everyone.stop()}>
        <Icon name={icons.square}/>"Stop"
      </button>
    } else {
      <button disabled={not reader.is_ready} on.click={everyone.sign(@rank)}>
        <Icon name={icons.pen_tool}/>"Sign everyone"
      </button>
      <label for="up-to">"up to"</label>
      <select id="up-to" value={edit @rank}>
        for choice in Rank.all[1..] {
          <option value={choice.name}>{choice.title}</option>
        }
      </select>
    }
  </div>
}

view Tile(id: Text) {
  live number = guests.number_of(id) else 0
  live reading = reader.readings.get(id)

  <div class="guest" class.opened={desk.source?.guest == id}>
    <div class="piece" style.aspect-ratio="{printing.stock.width} / {printing.stock.height}">
      if @reading is some(reading) {
        if reading.guest is some(guest) {
          <PieceInk piece={guest.likeness.piece(printing.stock)} label="Guest {@number}"/>
        } else {
          <p>"This guest couldn't be read, and won't be printed."</p>
        }
      } else {
        <p>"Reading…"</p>
      }
    </div>
    <div class="label">
      <h3>"{@number}. {@reading?.guest?.likeness.rank.title else "Guest"}"</h3>
      <div>
        <JumpButton
          class="small"
          aria-label="Open guest {@number}"
          disabled={@reading?.guest is none}
          on.click={copies.open(id)}
        >
          "Open"
        </JumpButton>
        <Tool
          label="Move guest {@number} earlier"
          disabled={@number == 1}
          on.click={guests.move_earlier(id)}
        >
          <Icon name={icons.arrow_left}/>
        </Tool>
        <Tool
          label="Move guest {@number} later"
          disabled={@number == guests.ids.size}
          on.click={guests.move_later(id)}
        >
          <Icon name={icons.arrow_right}/>
        </Tool>
        <Tool
          label="Download guest {@number}"
          disabled={@reading?.guest is none}
          on.click={printing.download(id)}
        >
          <Icon name={icons.download}/>
        </Tool>
        <Tool label="Remove guest {@number}" on.click={removals.remove(id)}>
          <Icon name={icons.trash_2}/>
        </Tool>
      </div>
    </div>
    <div>
      if @reading?.guest is some(guest) { <Remarks guest={guest}/> }
    </div>
  </div>
}

view Tool(label: Str, children: view(), ...button) {
  <button class="ghost icon small" aria-label={label} data-tip={label} ...>children()</button>
}

view Remarks(guest: Guest) {
  live layout = guest.likeness.layout_on(printing.stock)

  if wording.demotion(guest.likeness.rank, @layout) is some(why) {
    <p class="remark" class.alarm={not @layout.is_legible}>{why}</p>
  }
  if wording.without_free_ends(guest.unextended) is some(line) { <p class="remark">{line}</p> }
  if guest.lost > 0 { <p class="remark alarm">{wording.left_out(guest.lost)}</p> }
}
