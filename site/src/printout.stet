// The guests on paper, at their true size. None of this shows on the screen.
import ./guests
import ./ink { PieceInk }
import ./pagination { cards_across, cutting_marks }
import ./printing
import ./reader
import ./stationery { Stock }

pub view Printout() {
  live stock = printing.stock
  live readable = guests.ids.filter(id => reader.readings.get(id)?.guest is not none)

  <div class="printout for-{@stock.name}">
    for number, ids in pagination.pages_of(@readable, @stock) key number {
      <div class="leaf">
        <div
          class="block"
          style.--across={if @stock == :card { cards_across } else { 1 }}
          style.--width="{@stock.width}mm"
          style.--height="{@stock.height}mm"
        >
          for id in ids {
            if reader.readings.get(id)?.guest is some(guest) {
              <PieceInk
                piece={guest.likeness.piece(@stock)}
                label="Guest {guests.number_of(id) else 0}"
              />
            }
          }
          if @stock == :card { <Marks cards={ids.size}/> }
        </div>
      </div>
    }
  </div>
}

// This lies over the first card, and the marks are drawn outside it.
view Marks(cards: Size) {
  <svg class="marks" aria-hidden="true">
    for i, mark in cutting_marks(cards) key i {
      <line x1="{mark.left}mm" y1="{mark.top}mm" x2="{mark.right}mm" y2="{mark.bottom}mm"/>
    }
  </svg>
}
