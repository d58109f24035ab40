import ./hunt { FalseMatch }
import ./sock { Feature }

// The latest thing that happened in a heap, which the puppet, the rings and the sound all follow.
pub type News = dealt | picked_up | put_down | false_match(FalseMatch) | hinted(Feature) | found
