// The column of controls beside the trial plan.
import ./arranging { Tray }

pub view Controls() {
  <aside aria-label="The trial plan’s settings">
    <section>
      <h2>"Drag onto a lane"</h2>
      <Tray/>
    </section>
  </aside>
}
