# layers

Surveys many television software trees, and proposes shared layers from which each model's tree can
be rebuilt exactly.
