// The Go side of xml.stet. stet adds its types and a main function to this package.
package main

import (
	"bytes"
	"encoding/xml"
	"errors"
	"fmt"
	"io"
	"strings"
)

// The tree is walked by recursion, so its depth needs a limit. Real files are under ten deep.
const maxDepth = 100

const whiteSpace = " \t\r\n"

// An element whose end tag hasn't come yet.
type openElement struct {
	element Element
	text    []byte
}

// Parse returns the document's root element.
//
// encoding/xml only splits a document into tokens and matches its tags, so this adds the rules that
// there is one root, that no text is outside it, and that no attribute is repeated.
func Parse(document []byte) (Element, error) {
	decoder := xml.NewDecoder(bytes.NewReader(bytes.TrimPrefix(document, []byte("\uFEFF"))))
	var open []openElement
	var root *Element
	var rootSpace string
	decoder.CharsetReader = func(label string, input io.Reader) (io.Reader, error) {
		if len(open) > 0 || root != nil {
			return nil, errors.New("the encoding can't change partway through a file")
		}
		return toUTF8(label, input)
	}

	for {
		line, _ := decoder.InputPos()
		token, err := decoder.Token()
		if err == io.EOF {
			if root == nil {
				return Element{}, Unreadable{line, "there is no XML element"}
			}
			return *root, nil
		}
		if err != nil {
			return Element{}, describe(err, line)
		}

		switch token := token.(type) {
		case xml.StartElement:
			if root != nil {
				return Element{}, Unreadable{line, "there is more than one root element"}
			}
			if len(open) == maxDepth {
				return Element{}, Unreadable{line, fmt.Sprintf("elements are nested over %d deep", maxDepth)}
			}
			if len(open) == 0 {
				rootSpace = token.Name.Space
			}
			attributes, err := localAttributes(token.Attr, rootSpace)
			if err != nil {
				return Element{}, describe(err, line)
			}
			element := Element{
				Name:       token.Name.Local,
				IsForeign:  isForeign(token.Name, rootSpace),
				Line:       line,
				Attributes: attributes,
			}
			open = append(open, openElement{element: element})
		case xml.EndElement:
			element := open[len(open)-1].finish()
			open = open[:len(open)-1]
			if len(open) == 0 {
				root = &element
			} else {
				parent := &open[len(open)-1].element
				parent.Children = append(parent.Children, element)
			}
		case xml.CharData:
			if len(open) > 0 {
				parent := &open[len(open)-1]
				parent.text = append(parent.text, token...)
			} else if rest := bytes.TrimLeft(token, whiteSpace); len(rest) > 0 {
				line += bytes.Count(token[:len(token)-len(rest)], []byte("\n"))
				return Element{}, Unreadable{line, "there is text outside the root element"}
			}
		}
	}
}

func (open openElement) finish() Element {
	element := open.element
	element.Text = string(bytes.Trim(open.text, whiteSpace))
	element.IsPadded = len(element.Text) != len(open.text)
	return element
}

func isForeign(name xml.Name, rootSpace string) bool {
	return name.Space != "" && name.Space != rootSpace
}

// Returns the attributes by their local names, without the namespace declarations.
func localAttributes(all []xml.Attr, rootSpace string) ([]Attribute, error) {
	var attributes []Attribute
	seen := map[xml.Name]bool{}
	for _, attribute := range all {
		if seen[attribute.Name] {
			return nil, fmt.Errorf("the attribute %s is repeated", attribute.Name.Local)
		}
		seen[attribute.Name] = true
		if attribute.Name.Space != "xmlns" && attribute.Name != (xml.Name{Local: "xmlns"}) {
			attributes = append(attributes, Attribute{
				Name:      attribute.Name.Local,
				IsForeign: isForeign(attribute.Name, rootSpace),
				Value:     attribute.Value,
			})
		}
	}
	return attributes, nil
}

func describe(err error, line int) Unreadable {
	reason := err.Error()
	var syntax *xml.SyntaxError
	if errors.As(err, &syntax) {
		line, reason = syntax.Line, syntax.Msg
	} else if cause := errors.Unwrap(err); cause != nil {
		reason = cause.Error()
	}
	// The message may quote the very bytes that aren't UTF-8.
	return Unreadable{line, strings.ToValidUTF8(reason, "\uFFFD")}
}

// What Windows-1252 has at 0x80 to 0x9F. Everywhere else it's the same as ISO-8859-1.
var windows1252 = []rune("€\u0081‚ƒ„…†‡ˆ‰Š‹Œ\u008DŽ\u008F\u0090‘’“”•–—˜™š›œ\u009DžŸ")

// Converts from the one-byte encodings that Italian text is usually saved in.
func toUTF8(label string, input io.Reader) (io.Reader, error) {
	isWindows := false
	switch strings.ToLower(label) {
	case "us-ascii":
		return input, nil
	case "iso-8859-1", "latin1":
	case "windows-1252":
		isWindows = true
	default:
		return nil, fmt.Errorf("the encoding %s isn't supported", label)
	}

	encoded, err := io.ReadAll(input)
	if err != nil {
		return nil, err
	}
	var decoded bytes.Buffer
	for _, b := range encoded {
		if isWindows && 0x80 <= b && b <= 0x9F {
			decoded.WriteRune(windows1252[b-0x80])
		} else {
			decoded.WriteRune(rune(b))
		}
	}
	return &decoded, nil
}
