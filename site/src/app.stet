import widgets/toasts
import ./pad { Pad }
import ./panel { Standing, Toolbar }
import ./sheet { Sheet }

view Page() {
  <main class="dark">
    <header>
      <h1>"An " <em>"Ever Grander"</em> " Signature"</h1>
      <p>"Write a name once. Then sign it again and again, and watch it rise in the world."</p>
    </header>
    <div class="desk">
      <Pad/>
      <Standing/>
      <Toolbar/>
    </div>
    <Sheet/>
    <toasts.ToastList/>
  </main>
}
