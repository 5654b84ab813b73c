// What the viewer has asked for since the last frame.
import ../world { Request }

var requests: List<Request> = []

pub fn ask(request: Request) { @requests.push(request) }

pub fn take_requests() -> List<Request> { replace(edit @requests, []) }
