// The state of the interface, and what the trainee can do to it.
import ./ship { Load, no_load }

pub data App { load: Load = no_load }
