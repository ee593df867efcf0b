// What the tests of several modules share.

pub const rock_kit: [u8] = embed "../examples/rock.kit"
