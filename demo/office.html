<!DOCTYPE NETSCAPE-Bookmark-file-1>
<META HTTP-EQUIV="Content-Type" CONTENT="text/html; charset=UTF-8">
<TITLE>Bookmarks</TITLE>
<H1>Bookmarks</H1>
<DL><p>
    <DT><H3>To cite</H3>
    <DL><p>
        <DT><A HREF="https://journal.example/article?id=101&utm_source=alert">Bleaching since 1980 | Journal</A>
        <DT><A HREF="https://journal.example/article?id=102">Symbionts</A>
        <DT><A HREF="https://preprints.example/2291">Larval dispersal (v2)</A>
        <DT><A HREF="https://journal.example/article?id=140">Acidification review</A>
    </DL><p>
    <DT><H3>R help</H3>
    <DL><p>
        <DT><A HREF="https://stats.example/glmm/">GLMM FAQ</A>
        <DT><A HREF="https://plots.example/gallery?fbclid=Xy1">Plot gallery</A>
    </DL><p>
    <DT><H3>Fieldwork</H3>
    <DL><p>
        <DT><A HREF="https://tides.example/?station=9">Tides, north station</A>
        <DT><A HREF="https://atlas.example">Reef atlas</A>
        <DT><A HREF="https://parks.example/permits">Dive permits</A>
    </DL><p>
    <DT><H3>Teaching</H3>
    <DL><p>
        <DT><A HREF="https://ocean.example/sst?utm_campaign=edu">Temperature maps for class</A>
        <DT><A HREF="https://campus.example/rooms">Lecture rooms</A>
    </DL><p>
</DL><p>
