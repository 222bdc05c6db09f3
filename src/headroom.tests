import runtime
import server/scenarios
import ./scenes { certificate, dividend, open_bank, with_server }

test "new papers and payments are refused as any other write is when memory is full"
    with scenarios {
  with_server(() => {
    bank = open_bank()
    paying = bank.val.with_header("idempotency-key", "first")
    paid = paying.post("/payments", dividend("P1"))
    id = bank.agent("BETA").post("/funds/BETA/certificates", certificate("BO", "GB")).text_at("id")

    runtime.simulate_memory_shortage(true)
    usual = bank.val.post("/papers/{id}/validate", "")
    expect usual.status() == 507
    for refused in [
      bank.val.post("/payments", dividend("P2")),
      bank.agent("BETA").post("/funds/BETA/certificates", certificate("CY", "GB")),
    ] {
      expect refused.status() == 507 and refused.body == usual.body
    }

    expect paying.post("/payments", dividend("P1")).body == paid.body
    expect bank.val.post("/payments", dividend("P1")).status() == 409

    runtime.simulate_memory_shortage(false)
    bank.pay("P2")
  })
}
