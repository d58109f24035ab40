import ./hunt { Outcome }
import ./sock { Feature }

// The latest thing that happened in a heap, which the puppet, the rings and the sound all follow.
pub type News = dealt | tapped(Outcome) | hinted(Feature)
