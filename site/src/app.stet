// The page: the foam, with its goal and controls beside it.
import ./panel { Brief, Controls }
import ./picker { Picker }
import ./stage { Stage }

view Page() {
  var is_picking = false

  <main class="game dark">
    <header class="masthead">
      <h1>"Foam " <em>"in a"</em> " Wire Frame"</h1>
    </header>
    <Brief on.browse={@is_picking = true}/>
    <Controls/>
    <div class="stage"><Stage/></div>
    if @is_picking { <Picker on.close={@is_picking = false}/> }
  </main>
}
