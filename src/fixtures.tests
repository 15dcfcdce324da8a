// Values that the tests of several modules use.
import ./alternative { AlternativeId }
import ./filing { Policy }
import ./protocol { Cluster }

// Every message for a server is addressed to server 0.
pub const one_server = Cluster { servers: 1, policy: Policy { window: 10, hot: 2 } }

// The first alternative of the search that's named amal.
pub const amal = AlternativeId { search: "amal", index: 0 }
