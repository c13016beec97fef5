// The HTML file that holds a class's pages, and prints each on its own piece of paper.
import markup

// The pages are shrunk to fit both A4, which is 210 mm wide, and US Letter, which is 279 mm tall.
// They shrink further if the printer adds margins.
pub fn of(title: Str, pages: [Html]) -> Text {
  document: Html = """
    <!doctype html>
    <html lang="en">
    <head>
    <meta charset="utf-8">
    <title>{title}</title>
    <style>
    @page \{ margin: 0 }
    body \{ margin: 0 }
    body > svg \{ display: block; width: 194mm; height: 274mm; margin: auto; break-inside: avoid }
    body > svg + svg \{ break-before: page }
    @media print \{ body > svg \{ max-width: 100%; max-height: 100vh } }
    </style>
    </head>
    <body>
    {pages}</body>
    </html>

    """
  document.into_text()
}
