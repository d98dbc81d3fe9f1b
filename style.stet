// The caller's choices about how labels look.

import ./phrases { Phrases }

pub data Style { phrases: Phrases = Phrases {} }
