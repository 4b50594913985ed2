# Mixed Version Form Sync

A server that syncs survey records among tablets that run different editions of a form.
