// The Go side of xml.stet. stet adds its types and a main function to this package.
package main

import (
	"bytes"
	"encoding/xml"
	"errors"
	"fmt"
	"io"
	"regexp"
	"slices"
	"strings"
	"unicode/utf8"
)

// The tree is walked by recursion, so its depth needs a limit. Real files are under ten deep.
const maxDepth = 100

const whiteSpace = " \t\r\n"

// An element whose end tag hasn't come yet.
type openElement struct {
	element Element
	text    []byte
}

// Parse returns the document's root element.
//
// encoding/xml only splits a document into tokens and matches its tags, so this adds the rules that
// there is one root, that no text is outside it, that no attribute is repeated, and that the
// encodings which it names don't clash.
func Parse(document []byte) (Element, error) {
	document, isMarked := bytes.CutPrefix(document, []byte("\uFEFF"))
	encoding := fileEncoding{isASCII: !slices.ContainsFunc(document, isBeyondASCII)}
	if isMarked {
		encoding.name = "UTF-8"
	}
	decoder := xml.NewDecoder(bytes.NewReader(document))
	var open []openElement
	var root *Element
	var rootSpace string
	decoder.CharsetReader = func(label string, input io.Reader) (io.Reader, error) {
		if len(open) > 0 || root != nil {
			return nil, errors.New("the encoding can't change partway through a file")
		}
		return encoding.toUTF8(label, input)
	}

	for {
		line, _ := decoder.InputPos()
		token, err := decoder.Token()
		if err == io.EOF {
			if root == nil {
				return Element{}, Unreadable{line, "there is no XML element"}
			}
			return *root, nil
		}
		if err != nil {
			return Element{}, describe(err, line)
		}

		switch token := token.(type) {
		case xml.StartElement:
			if root != nil {
				return Element{}, Unreadable{line, "there is more than one root element"}
			}
			if len(open) == maxDepth {
				return Element{}, Unreadable{line, fmt.Sprintf("elements are nested over %d deep", maxDepth)}
			}
			if len(open) == 0 {
				rootSpace = token.Name.Space
			}
			attributes, err := localAttributes(token.Attr, rootSpace)
			if err != nil {
				return Element{}, describe(err, line)
			}
			element := Element{
				Name:       token.Name.Local,
				IsForeign:  isForeign(token.Name, rootSpace),
				Line:       line,
				Attributes: attributes,
			}
			open = append(open, openElement{element: element})
		case xml.EndElement:
			element := open[len(open)-1].finish()
			open = open[:len(open)-1]
			if len(open) == 0 {
				root = &element
			} else {
				parent := &open[len(open)-1].element
				parent.Children = append(parent.Children, element)
			}
		case xml.CharData:
			if len(open) > 0 {
				parent := &open[len(open)-1]
				parent.text = append(parent.text, token...)
			} else if rest := bytes.TrimLeft(token, whiteSpace); len(rest) > 0 {
				line += bytes.Count(token[:len(token)-len(rest)], []byte("\n"))
				return Element{}, Unreadable{line, "there is text outside the root element"}
			}
		case xml.ProcInst:
			if err := encoding.declare(token); err != nil {
				return Element{}, describe(err, line)
			}
		}
	}
}

func (open openElement) finish() Element {
	element := open.element
	element.Text = string(bytes.Trim(open.text, whiteSpace))
	element.IsPadded = len(element.Text) != len(open.text)
	return element
}

func isForeign(name xml.Name, rootSpace string) bool {
	return name.Space != "" && name.Space != rootSpace
}

// Returns the attributes by their local names, without the namespace declarations.
func localAttributes(all []xml.Attr, rootSpace string) ([]Attribute, error) {
	var attributes []Attribute
	seen := map[xml.Name]bool{}
	for _, attribute := range all {
		if seen[attribute.Name] {
			return nil, fmt.Errorf("the attribute %s is repeated", attribute.Name.Local)
		}
		seen[attribute.Name] = true
		if attribute.Name.Space != "xmlns" && attribute.Name != (xml.Name{Local: "xmlns"}) {
			attributes = append(attributes, Attribute{
				Name:      attribute.Name.Local,
				IsForeign: isForeign(attribute.Name, rootSpace),
				Value:     attribute.Value,
			})
		}
	}
	return attributes, nil
}

func describe(err error, line int) Unreadable {
	reason := err.Error()
	var syntax *xml.SyntaxError
	if errors.As(err, &syntax) {
		line, reason = syntax.Line, syntax.Msg
	} else if cause := errors.Unwrap(err); cause != nil {
		reason = cause.Error()
	}
	// The message may quote the very bytes that aren't UTF-8.
	return Unreadable{line, strings.ToValidUTF8(reason, "\uFFFD")}
}

// What a file has said of its encoding so far.
type fileEncoding struct {
	name        string // empty if it has named none
	isASCII     bool   // whether every encoding would read it alike
	isConverted bool
}

func isBeyondASCII(b byte) bool { return b >= utf8.RuneSelf }

// By label. US-ASCII isn't here, since it agrees with them all.
var encodingNames = map[string]string{
	"utf-8":        "UTF-8",
	"iso-8859-1":   "ISO-8859-1",
	"latin1":       "ISO-8859-1",
	"windows-1252": "Windows-1252",
}

var encodingLabel = regexp.MustCompile(`encoding\s*=\s*["']([^"']*)`)

// Fails if the instruction declares another encoding, and the file might read differently in it.
func (encoding *fileEncoding) declare(instruction xml.ProcInst) error {
	if encoding.isASCII || instruction.Target != "xml" {
		return nil
	}
	label := encodingLabel.FindSubmatch(instruction.Inst)
	if label == nil {
		return nil
	}
	name := encodingNames[strings.ToLower(string(label[1]))]
	if encoding.name == "" {
		encoding.name = name
	} else if name != "" && name != encoding.name {
		return fmt.Errorf("the encoding is given as both %s and %s", encoding.name, name)
	}
	return nil
}

// What Windows-1252 has at 0x80 to 0x9F. Everywhere else it's the same as ISO-8859-1.
var windows1252 = []rune("€\u0081‚ƒ„…†‡ˆ‰Š‹Œ\u008DŽ\u008F\u0090‘’“”•–—˜™š›œ\u009DžŸ")

// Converts from the one-byte encodings that Italian text is usually saved in.
func (encoding *fileEncoding) toUTF8(label string, input io.Reader) (io.Reader, error) {
	name := encodingNames[strings.ToLower(label)]
	if name == "" && !strings.EqualFold(label, "us-ascii") {
		return nil, fmt.Errorf("the encoding %s isn't supported", label)
	}
	if name == "" || encoding.isConverted {
		return input, nil
	}
	encoding.isConverted = true
	isWindows := name == "Windows-1252"

	encoded, err := io.ReadAll(input)
	if err != nil {
		return nil, err
	}
	var decoded bytes.Buffer
	for _, b := range encoded {
		if isWindows && 0x80 <= b && b <= 0x9F {
			decoded.WriteRune(windows1252[b-0x80])
		} else {
			decoded.WriteRune(rune(b))
		}
	}
	return &decoded, nil
}
