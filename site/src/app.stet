import widgets/shortcuts { Command }
import widgets/toasts
import widgets/tooltips
import ./desk
import ./folio { Folio }
import ./gallery { Gallery, GuestBar }
import ./grip { Grip }
import ./pad { Pad }
import ./panel { Standing, Toolbar }
import ./printing
import ./printout { Printout }
import ./sheet { Sheet }
import ./tools { Tools }
import ./shelf

// The only Folio is the one that was saved, so all else that happens to a name is by its methods.
claim never uses Folio.new except [desk.reopen]

// Only New name lets fingers write again after a stylus.
claim never uses Grip.let_fingers_back except [desk.start_over]

// Every write of a guest's file goes through the check of its version.
claim never uses Storage.set_file except [shelf.swap]

// A name is only cleared away as a guest once it has been saved.
claim before desk.clear_away(_) { shelf.swap returned :saved }

type Shortcut = sign | try_another | undo | redo

const commands: List<Command<Shortcut>> = [
  Command { id: :sign, label: "Sign", keys: "s" },
  Command { id: :try_another, label: "Try other flourishes", keys: "t" },
  Command { id: :undo, label: "Undo", keys: "mod+z" },
  Command { id: :redo, label: "Redo", keys: "mod+shift+z" },
]

fn run(shortcut: Shortcut) {
  match shortcut {
    :sign => desk.sign()
    :try_another => desk.try_another()
    :undo => desk.undo()
    :redo => desk.redo()
  }
}

view Page() {
  var listener = shortcuts.Listener()

  <main
    class="dark"
    style.--letters={desk.inkwell.letters}
    style.--flourishes={desk.inkwell.flourishes}
    on.pointerdown={desk.make_way_for(pad.kind_of(event))}
    on.keydown={if @listener.press(event, commands) is some(shortcut) { run(shortcut) }}
  >
    <header>
      <h1>"An " <em>"Ever Grander"</em> " Signature"</h1>
      <p>"Write a name once. Then sign it again and again, and watch it rise in the world."</p>
    </header>
    <div id="desk" class="desk" tabindex="-1">
      <Pad/>
      <Standing/>
      <Toolbar/>
      <GuestBar/>
      <Tools/>
    </div>
    <Sheet/>
    <Gallery/>
    if printing.is_for_guests { <Printout/> }
    <toasts.ToastList/>
    <tooltips.Tooltips/>
  </main>
}
