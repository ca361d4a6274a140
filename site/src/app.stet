import ./game
import ./scene/scene { Scene }
import ./stand/answering { Answering }
import ./stand/outcome { Passed, Understood }
import ./stand/welcome { Welcome }

view Page() {
  <main>
    <div class="stage"><Scene/></div>
    <section class="stand light">
      <header><h1>"Trading Words With a Saucer"</h1></header>
      <Sheet/>
    </section>
  </main>
}

// What's on the music stand.
view Sheet() {
  match game.phase {
    :welcome => <Welcome/>
    :composing | :listening => {
      if game.call is some(call) and game.hand is some(hand) {
        <Answering call={call} hand={hand}/>
      }
    }
    :understood(turn) => <Understood turn={turn}/>
    :passed(solution) => <Passed solution={solution}/>
  }
}
