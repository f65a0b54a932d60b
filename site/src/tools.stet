// The choice of nib and ink, and the ways to take a signature away.
import icons { Icon }
import ./desk
import ./printing
import ./stationery { Breadth, Cut, Inkwell, Slant }

pub view Tools() {
  live cut = stationery.cut_of(desk.work.nib)

  <section class="tools" aria-label="Pen and ink">
    <Setting name="Nib">
      for breadth in Breadth.all {
        <button
          aria-pressed={breadth == @cut.breadth}
          on.click={desk.change_nib(Cut { ..@cut, breadth })}
        >
          {breadth.title}
        </button>
      }
    </Setting>
    <Setting name="Slant">
      for slant in Slant.all {
        <button
          aria-pressed={slant == @cut.slant}
          on.click={desk.change_nib(Cut { ..@cut, slant })}
        >
          "{slant.degrees}°"
        </button>
      }
    </Setting>
    <Setting name="Ink">
      for inkwell in Inkwell.all {
        <button
          aria-label={inkwell.title}
          data-tip={inkwell.title}
          aria-pressed={inkwell == desk.inkwell}
          on.click={desk.dip_into(inkwell)}
        >
          <span
            class="swatch"
            style.--letters={inkwell.letters}
            style.--flourishes={inkwell.flourishes}
          ></span>
        </button>
      }
    </Setting>
    <label>
      <input
        type="checkbox"
        role="switch"
        checked={desk.shows_working}
        on.change={desk.show_working(checked)}
      />
      "Show the scribe's working"
    </label>
    <div class="takeaways">
      <button disabled={desk.is_blank} on.click={desk.download(desk.rank)}>
        <Icon name={icons.download}/>
        "Download"
      </button>
      <button disabled={desk.is_blank} on.click={printing.print_sheet()}>
        <Icon name={icons.printer}/>
        "Print the sheet"
      </button>
    </div>
  </section>
}

view Setting(name: Str, children: view()) {
  <div class="setting">
    <span aria-hidden="true">{name}</span>
    <fieldset class="segmented" aria-label={name}>children()</fieldset>
  </div>
}
