// One band of the timeline, with its labels on the left and its hours on the right.
pub view Band(labels: view(), children: view(), ...div) {
  <div class="band">
    <div class="labels">labels()</div>
    <div class="plot" ...>children()</div>
  </div>
}
