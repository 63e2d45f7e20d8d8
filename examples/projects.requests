DELETE /api/projects/7
GET /api/users/me
GET /api/users/ann%20lee?tab=posts
DELETE /api/users/me
GET /api/projects/seven
GET /api/nowhere
GET /api/users/%zz
