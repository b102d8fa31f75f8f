<!DOCTYPE NETSCAPE-Bookmark-file-1>
<META HTTP-EQUIV="Content-Type" CONTENT="text/html; charset=UTF-8">
<TITLE>Bookmarks</TITLE>
<H1>Bookmarks</H1>
<DL><p>
    <DT><H3>Thesis</H3>
    <DL><p>
        <DT><H3>Coral papers</H3>
        <DL><p>
            <DT><A HREF="https://journal.example/article?id=101">Bleaching since 1980</A>
            <DT><A HREF="https://journal.example/article?id=102">Heat-tolerant symbionts</A>
            <DD>Cite in chapter 2
            <DT><A HREF="https://preprints.example/2291/">Larval dispersal</A>
            <DT><A HREF="https://preprints.example/3107">Reef soundscapes</A>
        </DL><p>
        <DT><H3>Data</H3>
        <DL><p>
            <DT><A HREF="https://ocean.example/sst/">Sea surface temperatures</A>
            <DT><A HREF="https://atlas.example/">Reef atlas</A>
            <DT><A HREF="https://tides.example/?station=7">Tide tables</A>
        </DL><p>
    </DL><p>
    <DT><H3>Statistics</H3>
    <DL><p>
        <DT><A HREF="https://stats.example/glmm">Mixed models FAQ</A>
        <DT><A HREF="https://plots.example/gallery">Plot gallery</A>
        <DT><A HREF="https://stats.example/workflow">Bayesian workflow</A>
    </DL><p>
    <DT><H3>Old flat hunt</H3>
    <DL><p>
        <DT><A HREF="https://flats.example/ad/88">Two rooms, harbor view</A>
    </DL><p>
</DL><p>
