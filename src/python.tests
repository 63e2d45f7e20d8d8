test "the tree tries a literal first, and an endpoint is a straight line" {
  code = module_for(compiler.compile_text("""
    step load needs id provides user, role
    step owner needs role
    GET /\{id:int} -> show needs user check owner
    PUT /me -> save
    """))

  expect code.strip_prefix(runtime.utf8_lossy())?.trim() == """
    def _match(segments, count):
        if count > 0 and segments[0] == "me":
            if count == 1:  # /me
                return \{"PUT": _save_line_4}
        if count > 0:  # segments[0] as a parameter
            if count == 1 and _is_int(segments[0]):  # /\{id:int}
                return \{"GET": _show_line_3}
        return None


    def _show_line_3(app, request, segments):
        # GET /\{id:int}
        id = int(segments[0])
        user, role = _expect_tuple(app.load(request, id))
        _expect_none(app.owner(request, role))
        return app.show(request, user)


    def _save_line_4(app, request, segments):
        # PUT /me
        return app.save(request)
    """
}

test "a path parameter is tried last, and then asks whether a group keeps the path" {
  code = module_for(compiler.compile_text("""
    GET /\{page:path} -> show needs page
    group /\{id:int}/edit \{
      PUT / -> save
    }
    """))

  expect code.strip_prefix(runtime.utf8_lossy())?.trim() == """
    _GROUP_TREE = [
        (-1, \{}, [(_is_int, 1)]),
        (-1, \{"edit": 2}, []),
        (1, \{}, []),  # the group on line 2
    ]


    def _match(segments, count):
        if count > 0:  # segments[0] as a parameter
            if count > 1 and segments[1] == "edit":
                if count == 2 and _is_int(segments[0]):  # /\{id:int}/edit
                    return \{"PUT": _save_line_3}
        if count > 0:  # segments[0] and the rest
            if all(map(_is_path, segments[0:])):  # /\{page:path}
                if _is_kept(segments, 0):
                    return \{}
                return \{"GET": _show_line_1}
        return None


    def _show_line_1(app, request, segments):
        # GET /\{page:path}
        page = "/".join(segments[0:])
        return app.show(request, page)


    def _save_line_3(app, request, segments):
        # PUT /\{id:int}/edit
        id = int(segments[0])
        return app.save(request)
    """
}

test "a step's values are judged just on the routes that check it" {
  code = module_for(compiler.compile_text("""
    step sign_in provides user, session
    GET /a -> show needs user
    GET /b -> show check sign_in
    """))

  expect code.count("    _expect_approvals(user, session)\n") == 1
  expect code.trim_end().lines().last_items(3) == [
    "    user, session = _expect_tuple(app.sign_in(request))",
    "    _expect_approvals(user, session)",
    "    return app.show(request)",
  ]
}

test "a word is passed as text, after the request and before the step's needs" {
  code = module_for(compiler.compile_text("""
    step limit(id) needs id
    GET /\{id:int} -> show check limit(100), limit(id)
    """))

  expect code.trim_end().lines().last_items(3) == [
    `    _expect_none(app.limit(request, "100", id))`,
    `    _expect_none(app.limit(request, "id", id))`,
    "    return app.show(request)",
  ]
}

test "a whole module has the groups' paths, the tree and the endpoints, all in ASCII" {
  routes = """
    step sign_in provides user, session
    step scope(name) needs user
    group /caf%C3%A9/\{id:int} \{
      check sign_in
      GET / -> show needs id, user
      PUT / -> class needs id check scope(menu:write)
    }
    GET /\{page:path} -> front_end needs page, user
    """

  own_part = """
    _GROUP_TREE = [
        (-1, \{"caf\\U000000e9": 1}, []),
        (-1, \{}, [(_is_int, 2)]),
        (0, \{}, []),  # the group on line 3
    ]


    def _match(segments, count):
        if count > 0 and segments[0] == "caf\\U000000e9":
            if count > 1:  # segments[1] as a parameter
                if count == 2 and _is_int(segments[1]):  # /caf%C3%A9/\{id:int}
                    return \{"GET": _show_line_5, "PUT": _class_line_6}
        if count > 0:  # segments[0] and the rest
            if all(map(_is_path, segments[0:])):  # /\{page:path}
                if _is_kept(segments, 0):
                    return \{}
                return \{"GET": _front_end_line_8}
        return None


    def _show_line_5(app, request, segments):
        # GET /caf%C3%A9/\{id:int}
        id = int(segments[1])
        user, session = _expect_tuple(app.sign_in(request))
        _expect_approvals(user, session)
        return app.show(request, id, user)


    def _class_line_6(app, request, segments):
        # PUT /caf%C3%A9/\{id:int}
        id = int(segments[1])
        user, session = _expect_tuple(app.sign_in(request))
        _expect_approvals(user, session)
        _expect_none(app.scope(request, "menu:write", user))
        return app.class_(request, id)


    def _front_end_line_8(app, request, segments):
        # GET /\{page:path}
        page = "/".join(segments[0:])
        user, session = _expect_tuple(app.sign_in(request))
        return app.front_end(request, page, user)

    """

  expect module_for(compiler.compile_text(routes)) == "{runtime.utf8_lossy()}\n\n{own_part}"
}

test "the groups' paths aren't printed unless a route has a path parameter" {
  code = module_for(compiler.compile_text("GET /a -> show\ngroup /b/\{rest:path} \{\n}"))
  expect not code.contains("_GROUP_TREE = ")
}

test "reserved names get an underscore, and stay distinct" {
  names: List<Str> = ["user", "user_", "class", "class_", "app", "app_"]
  expect names.map(variable) == ["user", "user_", "class_", "class__", "app_", "app__"]
  expect function("import") == "import_" and function("request") == "request"
}
