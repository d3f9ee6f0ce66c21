import ./views/entry { Entry }
import ./views/player { Controls, Narration }
import ./views/stage { Stage }

view Page() {
  <main>
    <header>
      <hgroup>
        <h1>"From Expression to " <em>"Tree"</em></h1>
        <p>"Type some arithmetic, watch the shunting yard parse it, then change the rules."</p>
      </hgroup>
    </header>
    <div class="lane">
      <Entry/>
      <section class="panel" aria-label="The parse">
        <Controls/>
        <Narration/>
        <Stage/>
      </section>
    </div>
  </main>
}
