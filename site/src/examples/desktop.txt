# A small desktop system, with a browser that its vendor put in /opt.
/bin -> usr/bin
/lib -> usr/lib
/etc/alternatives/editor -> /usr/bin/vim
/etc/alternatives/x-www-browser -> /usr/bin/aurora
/etc/localtime -> ../usr/share/zoneinfo/UTC
/etc/resolv.conf -> ../run/resolv.conf
/home/ada/Desktop/Browser -> /bin/aurora
/home/ada/Desktop/Notes -> /usr/bin/editor
/opt/aurora/128.0/aurora-bin
/opt/aurora/128.0/dictionaries -> ../../../usr/share/hunspell
/opt/aurora/128.0/icon.png
/opt/aurora/128.0/libssl.so -> ../../openssl/libssl.so
/opt/aurora/128.0/libz.so -> /lib/libz.so.1
/opt/aurora/current -> 128.0
/opt/openssl/libssl.so -> libssl.so.1.1
/opt/openssl/libssl.so.1.1
/usr/bin/X11 -> .
/usr/bin/aurora -> ../../opt/aurora/current/aurora-bin
/usr/bin/editor -> /etc/alternatives/editor
/usr/bin/help-browser -> aurora
/usr/bin/vi -> vim
/usr/bin/vim
/usr/bin/x-www-browser -> /etc/alternatives/x-www-browser
/usr/lib/libGL.so -> libGL.so.1
/usr/lib/libGL.so.1 -> /lib/libGL.so
/usr/lib/libz.so -> libz.so.1
/usr/lib/libz.so.1 -> libz.so.1.3
/usr/lib/libz.so.1.3
/usr/lib/openssl/libssl.so -> libssl.so.3
/usr/lib/openssl/libssl.so.3
/usr/share/hunspell/en_US.dic
/usr/share/pixmaps/aurora.png -> /opt/aurora/current/icon.png
/usr/share/zoneinfo/Etc/UTC
/usr/share/zoneinfo/UTC -> Etc/UTC
/var/run/resolv.conf
/var/run/shm/
/var/shm -> run/shm
