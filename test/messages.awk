# Prints the messages of a session about one variable, whose name is in `variable`. A request or a
# reply only has an id if it's given one.
function message(kind, id, inside) {
  print "<" kind (id == "" ? "" : " id='" id "'") ">" inside "</" kind ">"
}

function element(name, inside) {
  return inside == "" ? "<" name "/>" : "<" name ">" inside "</" name ">"
}

function send(value, id) {
  message("request", id, element("Set" variable, element("New" variable, value)))
}

function accept(id) { message("reply", id, element("Set" variable "Response")) }
function refuse(id) { message("reply", id, element("Fault", element("errorCode", 501))) }
function ask(id) { message("request", id, element("Get" variable)) }

function tell(value, id) {
  message("reply", id, element("Get" variable "Response", element("Current" variable, value)))
}

function announce(value) { message("event", "", element(variable, value)) }
function quiet() { print "<quiet/>" }

# Each of these is a request and its reply.
function set(value) { send(value); accept() }
function get(value) { ask(); tell(value) }
function stop() { message("request", "", "<Stop/>"); message("reply", "", "<StopResponse/>") }

# A shutter's events on its way from 0 to 90, and back.
function rise() { announce(25); announce(50); announce(90) }
function fall() { announce(75); announce(50); announce(0) }
