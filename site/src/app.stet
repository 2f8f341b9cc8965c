// Layers of the Sky: a balloon's log as sheets of wind, and a flock to release through them.
import uploads
import ./controls { Controls }
import ./editor { Editor }
import ./profile { LayerCard, Profile }
import ./scene { Scene }
import ./toolbar { Toolbar }
import ./workings { Workings }

view Page() {
  <main class="light">
    <uploads.DropZone class="observatory" on.files={editor.open_files(value)}>
      <header>
        <h1>"Layers of the Sky"</h1>
        <p>"One balloon measured the wind. See where a thousand more would have gone."</p>
      </header>
      <div class="stage">
        <Scene/>
        <Toolbar/>
        <LayerCard/>
        <Profile/>
      </div>
      <Controls/>
    </uploads.DropZone>
    <Workings/>
    if editor.is_open { <Editor/> }
  </main>
}
