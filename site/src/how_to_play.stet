// The rules, with a short example.
import icons { Icon }
import ./tiles { Tiles }

pub view HowToPlay() {
  <div class="how-to-play">
    <h2>"How to play"</h2>
    <ol>
      <li>
        <b>"Pick a secret destination. "</b>
        "It's a common word of four letters, and none of them is in the same position as in the host's starting word."
      </li>
      <li>
        <b>"Take turns to change one letter "</b>
        "of the word that you all share. No word may come twice, and the host rules on unusual ones."
      </li>
      <li>
        <b>"Watch who gets warmer. "</b>
        "Only a letter in the right position counts, so every change gives a little away."
        <Example/>
      </li>
      <li>
        <b>"Win "</b>
        "when anyone plays your word, or by naming two rivals' words. You have three guesses, to use whenever you like."
      </li>
    </ol>
    <p>
      <b>"Short of players? "</b>
      "The host can add computers. They play by the same rules, and know only what you would in their seat."
    </p>
  </div>
}

view Example() {
  <div class="example">
    <Tiles word="COLD" size={:small}/>
    <small class="muted">"Say you picked WARM"</small>
    <Tiles word="CORD" size={:small} marked={[2]}/>
    <span class="shift warmer"><Icon name={icons.flame}/>"Warmer"</span>
    <Tiles word="WORD" size={:small} marked={[0, 2]}/>
    <span class="shift warmer"><Icon name={icons.flame}/>"Warmer"</span>
    <Tiles word="WOOD" size={:small} marked={[0]}/>
    <span class="shift colder"><Icon name={icons.snowflake}/>"Colder"</span>
  </div>
}
