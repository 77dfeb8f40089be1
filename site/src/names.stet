// Draws what people have typed.
import ../../share/direction { contained }

// A name or a description, which reads in its own direction and moves nothing around it.
pub view Name(text: Str) { <bdi>{contained(text)}</bdi> }
