expect split("a\nb\r\nc\rd") == ["a", "b", "c", "d"]
expect split("a\r\rb\n\rc\r\r\nd") == ["a", "", "b", "", "c", "", "d"]
expect split("\u{feff}a\rb") == ["a", "b"]
