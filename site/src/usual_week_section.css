.usual-week p { margin: .15rem 0 0; font-size: .9rem; white-space: normal }
