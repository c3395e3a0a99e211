commit 4929fca9d47db1f6c2520ce3d6bdd6a9304c9812	main
Author: Ann Lee <ann@example.com>

    net: verify the host name in TLS certificates

    Signed-off-by: Ann Lee <ann@example.com>

commit 2fc7f1452374b6e341d67717f032abbe0da0f4a6	main
Author: Ann Lee <ann@example.com>

    lexer: fix a crash on empty input

    Signed-off-by: Ann Lee <ann@example.com>

commit ade974f8f9c63826854b0398a57bcf064ac27fc7	main
Author: Ann Lee <ann@example.com>

    cache: fix a memory leak on eviction

    Signed-off-by: Ann Lee <ann@example.com>

commit 065c5c297f3c4990036a488c5b6c2a73075d439b	main
Author: Ann Lee <ann@example.com>

    parser: fix a memory leak

    Signed-off-by: Ann Lee <ann@example.com>

commit 79a602127e7994b1758bc39a0011d24c9014c1f9	stable-2
Author: Ann Lee <ann@example.com>

    net: verify the host name in TLS certificates

    Signed-off-by: Ann Lee <ann@example.com>
    (cherry picked from commit 4929fca9d47db1f6c2520ce3d6bdd6a9304c9812)

commit 87782c801c35da97ef29f315ea879deedd67f3d8	stable-2
Author: Ann Lee <ann@example.com>

    lexer: fix a crash on empty input

    Signed-off-by: Ann Lee <ann@example.com>
    (cherry picked from commit c00dbbc9dadfbe1e232e93a729dd4752fade0abf)

commit f029f3195400745a6146e907d5f78dbff4cb92bb	stable-2
Author: Ann Lee <ann@example.com>

    [2.x] Fix the parser's memory leaks

    Signed-off-by: Ann Lee <ann@example.com>

commit 46ca8f36f3dfbc19c350ae1f0b40fa2b5482dcd2	stable-1
Author: Ann Lee <ann@example.com>

    net: verify the host name in TLS certificates

    Signed-off-by: Ann Lee <ann@example.com>
    (cherry picked from commit 79a602127e7994b1758bc39a0011d24c9014c1f9)

commit 3028646b4cfcf84756a89dd6284c281bbae23ecc	stable-1
Author: Ann Lee <ann@example.com>

    [1.x] Fix the parser's memory leaks

    Signed-off-by: Ann Lee <ann@example.com>
    (cherry picked from commit f029f3195400745a6146e907d5f78dbff4cb92bb)
