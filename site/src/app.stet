import ./desk
import ./pad { Pad }
import ./samples { Sample }

view Page() {
  <main>
    <h1>"An Ever Grander Signature"</h1>
    <Pad/>
    for sample in Sample.all {
      <button on.click={desk.borrow(sample)}>{sample.title}</button>
    }
    <button disabled={desk.is_blank} on.click={desk.start_over()}>"New name"</button>
  </main>
}
