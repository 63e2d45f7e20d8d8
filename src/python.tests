test "the tree tries a literal first, and an endpoint is a straight line" {
  code = module_for(compiler.compile_text("""
    step load needs id provides user, role
    step owner needs role
    GET /\{id:int} -> show needs user check owner
    PUT /me -> save
    """))

  expect code.strip_prefix(runtime.utf8_lossy())?.trim() == """
    def _match(segments, count):
        if count > 0 and segments[0] == "me":
            if count == 1:  # /me
                return \{"PUT": _save_line_4}
        if count > 0:  # segments[0] as a parameter
            if count == 1 and _is_int(segments[0]):  # /\{id:int}
                return \{"GET": _show_line_3}
        return None


    def _show_line_3(app, request, segments):
        # GET /\{id:int}
        id = int(segments[0])
        user, role = _expect_tuple(app.load(request, id))
        _expect_none(app.owner(request, role))
        return app.show(request, user)


    def _save_line_4(app, request, segments):
        # PUT /me
        return app.save(request)
    """
}

test "reserved names get an underscore, and stay distinct" {
  names: List<Str> = ["user", "user_", "class", "class_", "app", "app_"]
  expect names.map(variable) == ["user", "user_", "class_", "class__", "app_", "app__"]
  expect function("import") == "import_" and function("request") == "request"
}

expect quoted("a\"\\\né") == `"a\"\\\U0000000a\U000000e9"`
