// Where the panels hide the forest.
import page { Rect }

const selectors = [".title", ".census", ".family", ".toolbar", ".zoom > *"]

// These are as the panels were last drawn.
pub fn boxes() -> List<Rect> { selectors.filter_map(selector => page.rect(selector)) }
