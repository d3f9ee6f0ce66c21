import ../session

pub view Entry() {
  <div class="entry">
    <input
      aria-label="Expression"
      placeholder="Type an expression"
      autocomplete="off"
      autocapitalize="off"
      spellcheck="false"
      value={session.text}
      on.input={session.enter(value)}
    />
  </div>
}
