// The diagram that's being worked on.
import storage
import ../examples

live saved = storage.slot("diagram", examples.all[0], area: :unsent)

pub live diagram = @saved.value
