// A large number, with its name above it and some detail below. `kind` is the class that colors it.
pub view Figure(kind: Literal, label: Str, figure: Str, children: view()) {
  <dl class="outcome {kind}">
    <dt><i class="swatch"></i>{label}</dt>
    <dd class="figure">{figure}</dd>
    <dd class="detail">children()</dd>
  </dl>
}
