pub view Guide() {
  <div class="rules">
    <Rule title="Signals">
      "Click a signal to clear it for the way that it points. It turns green if the route is "
      "empty, and locks it. If cars are standing there, it turns yellow, and the train creeps up "
      "and couples. An exit signal sets its own switch."
    </Rule>
    <Rule title="Switches">
      "Click a round lever to choose the main or the siding. Each holds six cars, counting the "
      "engine. A switch won't move under a car, or while a signal has it locked."
    </Rule>
    <Rule title="Shunting">
      "Click a train to stop it, and between two cars to uncouple them. The arrows beside it drive "
      "it either way. If an engine's nose is leading, it won't stop at a switch. If not, backing up "
      "or pushing ahead, it stops by itself once it's clear of one."
    </Rule>
    <Rule title="Delivery">
      "A train counts only if it reaches the far tunnel with all its own cars, in order. It earns "
      "100 points, less one for each minute late, or each three for a freight, but at least 25."
    </Rule>
  </div>
}

view Rule(title: Str, children: view()) {
  <section><h3>{title}</h3><p>children()</p></section>
}
