// These tests call the real Go code.

test "elements keep their local names, lines, attributes and text" {
  root = Xml.parse("""
    <?xml version="1.0"?>
    <s:a xmlns:s="urn:s" xmlns="urn:t" id="7">
      <b>1 &lt; <![CDATA[<2>]]><!-- a comment -->!</b>
      <c
        > x </c>
    </s:a>
    """)
  expect root.name == "a" and root.line == 2
  expect root.attributes == [Attribute { name: "id", value: "7" }]
  expect root.attribute("id") == "7" and root.attribute("s") is none
  expect root.children.map(child => (child.line, child.text, child.is_padded))
    == [(3, "1 < <2>!", false), (4, "x", true)]
}

test "a child is found only if it's the one of its name" {
  root = Xml.parse("<a><b>1</b><c/>\n<c/></a>")
  expect root.child("b").text == "1"
  expect root.optional_child("d") is none
  expect root.child("d") fails Unreadable { line: 1, reason: "<a> has no <d>" }
  expect root.child("c") fails Unreadable { line: 2, reason: "<a> has more than one <c>" }
}

fn declared(encoding: Str, text: [u8]) -> List<u8> {
  concat([`<?xml version="1.0" encoding="`, encoding, `"?><a>`, text, "</a>"])
}

test "Italian text is read in its usual encodings" {
  expect Xml.parse("\u{feff}<a>giù</a>").text == "giù"
  expect Xml.parse(declared("ISO-8859-1", ['g', 'i', 0xf9])).text == "giù"
  expect Xml.parse(declared("windows-1252", [0x80, 0x92, 0x9f, 0xb0])).text == "€’Ÿ°"
  expect Xml.parse(declared("US-ASCII", "su")).text == "su"
}

fn problem(document: [u8]) -> Text {
  _ = Xml.parse(document) catch e { return "{e.line}: {e.reason}" }
  "none"
}

test "a document that isn't well formed is refused, with its line" {
  expect problem("") == "1: there is no XML element"
  expect problem("<a>\n<b></a>") == "2: element <b> closed by </a>"
  expect problem("<a>\n<b>") == "2: unexpected EOF"
  expect problem("</a>") == "1: unexpected end element </a>"
  expect problem("<a/>\n<a/>") == "2: there is more than one root element"
  expect problem("<a/>\n\nb") == "3: there is text outside the root element"
  expect problem("<a b='1' b='2'/>") == "1: the attribute b is repeated"
  expect problem(concat(["<a>", [0xf9], "</a>"])) == "1: invalid UTF-8"
  expect problem(concat(["<a", [0xf9], "/>"])) == "1: invalid XML name: a\u{fffd}"
  expect problem(declared("EBCDIC", "")) == "1: the encoding EBCDIC isn't supported"
  expect problem(declared("latin1", declared("latin1", "")))
    == "1: the encoding can't change partway through a file"
}

fn declaration(encoding: Str, equals: Str) -> Text {
  if encoding.is_empty() { return "" }
  "<?xml version='1.0' encoding{equals}'{encoding}'?>"
}

const encodings = ["", "UTF-8", "utf-8", "ISO-8859-1", "latin1", "Windows-1252"]

// The bytes C3 80 in an encoding.
fn meaning(encoding: Str) -> Text {
  match encoding {
    "ISO-8859-1" | "latin1" => "Ã\u{80}"
    "Windows-1252" => "Ã€"
    else => "À"
  }
}

test "a document is only read as every encoding that it names would read it" {
  mark = each("", "\u{feff}")
  (first, later) = (each(encodings), each(encodings))
  start = mark + declaration(first, "=")

  // Go doesn't see an encoding with spaces around its =, but it can still clash with another.
  again = declaration(later, if start.is_empty() { "=" } else { each("=", " = ") })
  named = [if mark.is_empty() { "" } else { "UTF-8" }, first, later].filter(name => name != "")
  meanings = Set.of(named.map(name => meaning(name)))
  for body in ["{again}<a>À</a>", "<a>{again}À</a>", "<a>À<b>{again}</b></a>", "<a>À</a>{again}"] {
    root = Xml.parse(start + body) catch e {
      expect e.reason.contains("encoding")
      expect meanings.size > 1 or meaning(later) != "À" and not body.starts_with(again)
      continue
    }

    expect meanings.all(text => text == root.text)
  }
}

test "encodings that clash don't matter in ASCII, but do in a comment" {
  start = each("\u{feff}", declaration("UTF-8", "=")) + declaration("ISO-8859-1", "=")
  expect Xml.parse("{start}<a>{declaration("UTF-8", "=")}&#224;</a>").text == "à"
  expect problem("{start}<a/><!-- à -->") == "1: the encoding is given as both UTF-8 and ISO-8859-1"
}

test "a declaration that's only quoted, or has no encoding, names none" {
  utf8 = declaration("UTF-8", "=")
  inside = each("<!--{utf8}-->", "<b><![CDATA[{utf8}]]></b>", "<?xml version='1.0'?>")
  expect Xml.parse(declared("latin1", concat([inside, [0xe0]]))).text == "à"
}

test "entities that a document defines aren't expanded" {
  expect problem(`<!DOCTYPE a [<!ENTITY e SYSTEM "secret">]><a>&e;</a>`)
    == "1: invalid character entity &e;"
}

test "nesting has a limit" {
  expect problem("<a>".repeat(100) + "</a>".repeat(100)) == "none"
  expect problem("<a>".repeat(101)) == "1: elements are nested over 100 deep"
}

test "a damaged document is read or refused" (position: u16, new_byte: u8) {
  var document = declared("UTF-8", `<s:b xmlns:s="u" c='è'>&amp;<![CDATA[x]]><!--y--></s:b>`)
  document[Int(position) % document.size] = new_byte
  _ = problem(document)
}
