// Who Is Really Running: rank children on moving walkways by how fast they'd run on solid floor.
import ./hall { Hall }
import ./picking { Picking }

view Page() {
  <div class="terminal dark">
    <header><h1>"Who Is " <em>"Really"</em> " Running"</h1></header>
    <main>
      <Hall/>
      <div class="side"><Picking/></div>
    </main>
  </div>
}
