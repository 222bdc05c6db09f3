// Limits that routes in several modules share.
import server/http

// For a route that works out or shows a payment's lines. The largest correction has 200,000 of
// them, and takes about 200 MB to send.
pub const room_for_lines = http.Options { cpu: 5s, memory: 768 << 20 }
