// slow/full_memory.stet tries the other ways to fill it, and the other shape of payment.
import ./filling

fn main() { filling.correct_when_full(:shared_owners, :statements) }
