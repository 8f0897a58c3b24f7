// The examples, and the brush that's learned from them.
import ./brush { learn }
import ./samples { Sample }

pub live learned = Frozen.of(learn(Sample.clovers.examples()))
