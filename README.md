# Seven Seconds to Air

A phone-in relay that holds a conversation briefly before broadcast. SPEC.md describes it.
