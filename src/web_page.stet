// What every web page of the service has around its content.
import markup

const style: Html = embed "style.html"

pub fn of(title: Str, content: Html) -> Html {
  """
    <!doctype html>
    <html lang="en">
    <meta charset="utf-8">
    <title>{title}</title>
    {style}
    {content}
    </html>
    """
}
