import ../session

table Example | label: Str            | text: Str {
  everything  | "A bit of everything" | session.first_expression
  subtraction | "8 - 3 - 2"           | "8 - 3 - 2"
  tower       | "2 ^ 3 ^ 2"           | "2 ^ 3 ^ 2"
  square      | "-3 ^ 2"              | "-3 ^ 2"
  quarrel     | "8 / 2 * (2 + 2)"     | "8 / 2 * (2 + 2)"
  quadratic   | "Quadratic formula"   | "(-b + sqrt(b^2 - 4*a*c)) / (2*a)"
  mistake     | "A mistake"           | "2 * (3 + ) - 4"
}

pub view Entry() {
  <div class="entry">
    <input
      aria-label="Expression"
      placeholder="Type an expression"
      autocomplete="off"
      autocapitalize="off"
      spellcheck="false"
      value={session.text}
      on.input={session.enter(value)}
    />
    <div class="examples" role="group" aria-label="Examples">
      <span class="muted">"Try"</span>
      for example in Example.all {
        <button class="small" on.click={session.enter(example.text)}>{example.label}</button>
      }
    </div>
  </div>
}
