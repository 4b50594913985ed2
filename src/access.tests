// A device that has signed in, for the tests that run no server.
pub fn device(name: Str) -> Device { Device { name } }
